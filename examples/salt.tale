[The Salt Chronicle]
siege began during reign and ended before exile
plague during siege
"Feast of Lamps" starts reign

[The Salt Chronicle]
siege began during reign and ended before exile
plague after siege
famine during plague

[Song of Return]
exile meets return
return before reign  # The singer has the queen come home to be crowned.

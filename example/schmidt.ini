[web]
root = /srv/schmidt/www
admin = info@schmidt.example

[php]
; nur für den Import
memory_limit = 2048M
disable_functions = exec,system
auto_prepend_file =

[db]
name = db_schmidt
passwort = beispiel-3

[support]
pin = 0000

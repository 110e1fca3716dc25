[web]
root = /srv/fischer/www
admin = info@fischer.example

[php]
memory_limit = 128M
disable_functions = exec,system
auto_prepend_file =

[db]
name = db_fischer
passwort = beispiel-1

[support]
pin = 0000

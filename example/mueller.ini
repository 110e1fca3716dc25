[web]
root = /srv/mueller/www
admin = info@mueller.example

[php]
memory_limit = 128M
disable_functions = exec,system
auto_prepend_file =

[db]
name = db_mueller
passwort = beispiel-2

[support]
pin = 0000

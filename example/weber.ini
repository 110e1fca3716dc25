[web]
root = /srv/weber/www
admin = info@weber.example

[php]
memory_limit = 128M
auto_prepend_file =

[db]
name = db_weber
passwort = beispiel-4

[support]
pin = 0000

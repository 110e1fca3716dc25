# Notes

## Open questions
- **How is a setting marked as secret?** The spec doesn't say, and configparser drops comments, so
  a mark can't be in the file. Here it's marked by its name: by `--secret`, or by a built-in list
  of English and German words. In doubt, a setting is treated as secret.
- **Where does the account name come from?** Here it's the file's name without `.ini`.
- **Do comments, spacing and order have to survive?** The spec lists sections, keys and values, so
  here they don't.

## Rules that must always hold
1. Every customer's regenerated file has exactly the original's sections, keys and values.
2. An absent setting never becomes an empty one, nor an empty one absent. The same goes for sections.
3. No secret setting is in a shared profile.
4. No secret setting is in the report.
5. The original files are never changed.
6. The output is complete and checked, or there is none. No customer is silently left out.

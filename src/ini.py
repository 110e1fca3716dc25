"""The Python side of ini.stet."""
import configparser
import io

from stet import Encoding, Malformed, Mistake

CODECS = {
    Encoding.utf8: "utf-8",
    Encoding.utf8_with_bom: "utf-8-sig",
    Encoding.windows_1252: "cp1252",
}


def literal_parser():
    """Returns a parser that doesn't expand %, change a key's case or merge [DEFAULT] into other sections."""
    # No header can hold a line break, so this makes [DEFAULT] an ordinary section.
    parser = configparser.ConfigParser(interpolation=None, default_section="\n")
    parser.optionxform = str
    return parser


def refuse_utf8(contents):
    """Refuses a setting that would be garbled if it were read as Windows-1252."""
    for number, line in enumerate(contents.splitlines(), 1):
        # Only Western characters count, since "ß“" in Windows-1252 is by chance UTF-8 for another script.
        western = line.decode("utf-8", "ignore").encode("cp1252", "ignore")
        if not western.isascii() and not line.lstrip().startswith((b"#", b";")):
            raise Malformed(number, Mistake.mixed_encodings)


def parse(contents, encoding):
    if encoding == Encoding.windows_1252:
        refuse_utf8(contents)

    parser = literal_parser()

    # Python's own messages quote the line, which may hold a secret, so only its number is passed on.
    try:
        parser.read_file(io.StringIO(contents.decode(CODECS[encoding]), newline=None))
    except UnicodeDecodeError as error:
        raise Malformed(len(error.object[: error.start + 1].splitlines()), Mistake.bad_encoding) from None
    except configparser.MissingSectionHeaderError as error:
        raise Malformed(error.lineno, Mistake.no_section) from None
    except configparser.DuplicateSectionError as error:
        raise Malformed(error.lineno, Mistake.duplicate_section) from None
    except configparser.DuplicateOptionError as error:
        raise Malformed(error.lineno, Mistake.duplicate_key) from None
    except configparser.ParsingError as error:
        raise Malformed(error.errors[0][0], Mistake.bad_line) from None

    return {name: dict(parser.items(name)) for name in parser.sections()}


def render(settings, encoding):
    parser = literal_parser()
    parser.read_dict(settings)
    text = io.StringIO()
    parser.write(text)

    # A character that the encoding lacks becomes "?", which is noticed when the file is reread.
    return text.getvalue().encode(CODECS[encoding], "replace")

"""The Python side of idna.stet."""
from encodings import idna

from stet import RoundTrip

# ToASCII and ToUnicode alone would pass a label that holds an ideographic full stop. The codec
# reads that as a dot, as a browser does.
CODEC = idna.Codec()


def round_trip(label):
    try:
        ascii_label = label.encode("ascii") if label.isascii() else CODEC.encode(label)[0]
        decoded, _ = CODEC.decode(ascii_label)
        encoded, _ = CODEC.encode(decoded)
    except UnicodeError as error:
        return RoundTrip.refused(reason_for(error))
    return RoundTrip.completed(decoded, encoded.decode("ascii"))


def reason_for(error):
    """Returns the codec's own words, without the wrappers that some versions of Python add."""
    while isinstance(error.__cause__, UnicodeError):
        error = error.__cause__
    return getattr(error, "reason", None) or str(error.args[0])


def decode_punycode(digits):
    try:
        text = digits.encode("ascii").decode("punycode")
        text.encode("utf-8")  # Punycode can spell a lone surrogate, which Stet's text can't hold.
    except UnicodeError:
        return None
    return text

"""The Python side of idna.stet."""
import stringprep
from encodings import idna

from stet import RoundTrip

# ToASCII and ToUnicode alone would pass a label that holds an ideographic full stop. The codec
# reads that as a dot, as a browser does.
CODEC = idna.Codec()

# DNS allows 63 characters, and normalizing joins at most four into one.
LONGEST_THAT_COULD_FIT = 4 * 63


def round_trip(label):
    # The codec would refuse this too, but only after quadratic time.
    if len(label) > LONGEST_THAT_COULD_FIT and not could_fit(label):
        return RoundTrip.refused("label too long")
    try:
        ascii_label = label.encode("ascii") if label.isascii() else CODEC.encode(label)[0]
        decoded, _ = CODEC.decode(ascii_label)
        encoded, _ = CODEC.encode(decoded)
    except UnicodeError as error:
        return RoundTrip.refused(reason_for(error))
    return RoundTrip.completed(decoded, encoded.decode("ascii"))


def could_fit(label):
    """Whether each part is short enough, leaving out the characters that the codec drops."""
    return all(
        sum(not stringprep.in_table_b1(character) for character in part) <= LONGEST_THAT_COULD_FIT
        for part in idna.dots.split(label)
    )


def reason_for(error):
    """Returns the codec's own words, without the wrappers that some versions of Python add."""
    while isinstance(error.__cause__, UnicodeError):
        error = error.__cause__
    return getattr(error, "reason", None) or str(error.args[0])


def decode_punycode(digits):
    try:
        text = digits.encode("ascii").decode("punycode")
        text.encode("utf-8")  # Punycode can spell a lone surrogate, which Stet's text can't hold.
    except UnicodeError:
        return None
    return text

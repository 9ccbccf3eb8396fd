// Python's encodings.idna, which follows the naming rules of 2003. idna.py answers the port, and
// only reports what the codec did. names.stet decides whether that's good enough.

pub type RoundTrip = completed(decoded: Text, encoded: Text) | refused(reason: Text)

pub port Idna {
  // Decodes a label and encodes it again. The codec only decodes ASCII, so any other label is
  // encoded first. The label can be of any length.
  round_trip(label: Str) readonly -> RoundTrip

  // Decodes what follows "xn--" with none of the codec's rules, to show a label that it refused.
  decode_punycode(digits: Str) readonly -> Text?
}

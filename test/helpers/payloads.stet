// Payloads for both scripts and tests.

// The number's low three bytes, over and over. Each byte also has its position added, so that a
// payload that's shifted or cut short doesn't pass for the right one.
pub fn numbered_payload(number: Int, size: Size) -> List<u8> {
  List.filled_by(size, at => u8.wrap((number >> (at % 3 * 8)) + at))
}

import ../../src/plots { Details }
import ./words

// Whose plot it is and how big, with a number that a tap on a phone calls.
pub view FarmerLine(details: Details) {
  <span class="farmer-line">
    <span>"{details.farmer} · {words.bush_count(details.bushes)}"</span>
    if is_one_number(details.phone) and Href.tel(details.phone) is some(call) {
      <a href={call}>{details.phone}</a>
    } else if not details.phone.is_blank() {
      <span>{details.phone}</span>
    }
  </span>
}

// No phone number has more digits than this, so a field that does has several.
const max_digits = 15

fn is_one_number(phone: Str) -> Bool { phone.bytes.count(byte => byte.is_digit()) <= max_digits }

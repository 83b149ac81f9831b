import ../../src/plots { Details }
import ./words

// Whose plot it is and how big, with a number that a tap on a phone calls.
pub view FarmerLine(details: Details) {
  <span class="farmer-line">
    <span>"{details.farmer} · {words.bush_count(details.bushes)}"</span>
    if Href.tel(details.phone) is some(call) {
      <a href={call}>{details.phone}</a>
    } else if not details.phone.is_blank() {
      <span>{details.phone}</span>
    }
  </span>
}

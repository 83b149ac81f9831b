import ../../src/plots { Details }
import ./words

// Whose plot it is and how big, with a number that a tap on a phone calls.
pub view FarmerLine(details: Details) {
  <span class="farmer-line">
    <span>"{details.farmer} · {words.bush_count(details.bushes)}"</span>
    if not details.phone.is_blank() {
      <a href="tel:{details.phone.replace(" ", "")}">{details.phone}</a>
    }
  </span>
}

// A farmer's number, which a tap on a phone calls.
pub view PhoneLink(phone: Str) {
  <a class="phone" href="tel:{phone.replace(" ", "")}">{phone}</a>
}

// Which phone numbers are links.
import test_tabs { css }
import server/scenarios
import ../share/days { march }
import ./account { signed_in }
import ./main { play }
import ./plots { Details, Phone }

with scenarios, test_tabs

// What a tap on each phone would call. Each has to be shown as it was typed.
fn links(phones: [Phone]) -> List<Text?> {
  clerk = signed_in("clerk")
  for phone in phones {
    details = Details { name: "Plot {phone}", farmer: "Cy", phone, bushes: 100 }
    _ = clerk.send(Server.plots.register(details, march(-4)))
  }

  tab = clerk.open_tab("/office")
  phones.map(phone => tab.attribute(css(".farmer-line > *", text: phone), "href"))
}

test "two numbers are only shown, and one is a link" {
  play(() => {
    expect links(["0712345678 0722111222", "0712 345678 - 0722 111222", "0712345678 (0722111222)"])
      == [none, none, none]
    expect links(["0712 345678", "+254 712 345678"]) == ["tel:0712345678", "tel:+254712345678"]
  })
}

fn as_phone(text: Str) -> Phone { Phone.of(text) else panic("it fits in the field") }

test "no two numbers are a link, however they're written or set apart" {
  set_time_limit(2m)
  play(() => {
    numbers: [Str] = ["0712345678", "722111222", "+254733000111", "052 20123"]
    (before, after) =
      each(("", ""), (" ", ""), ("-", ""), (".", ""), (" (", ")"), ("/", ""), (", ", ""))
    pairs = numbers.flat_map(first => numbers.map(it => as_phone("{first}{before}{it}{after}")))
    expect links(pairs).all(link => link is none)
  })
}

test "one number is a link up to 15 digits, whatever else is typed among them" {
  set_time_limit(2m)
  play(() => {
    (count, plus, gap) = (each(3, 10, 15, 16), each("", "+"), each("", " ", " - "))
    digits = "2547123456789012".first_bytes(count)
    typed = as_phone("{plus}({digits.first_bytes(2)}){gap}{digits[2..]}")
    expect links([typed]) == [if count <= 15 { some("tel:{plus}{digits}") } else { none }]
  })
}

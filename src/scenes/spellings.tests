// Keyboards, chats and PDFs give the same words in different characters. These tests draw such
// spellings, and expect the server to go by the words. They draw from a seed, since the first few
// generated values of a type are too plain to show anything.
import random { Rng }
import server/scenarios { Reply }
import ../money { Egp }
import ./steps {
  Agency, Sender, advance_cash, backup_items, by_line, cost_of, created, estimate_of, one_line,
  refusal, with_agency,
}

with scenarios

// What's pasted looks like its word, and has other characters. What's typed looks different, but is
// already in its plain spelling, so it's shown just as it is.
type Source = pasted | typed

// What can come between letters. In a paste, that's marks of direction, joiners, a soft hyphen, a
// byte order mark or a variation selector. In typing, it's the kashida, a vowel mark or a space.
table extras(source: Source) -> Str {
  :pasted => "\u{200e}\u{200f}\u{61c}\u{202a}\u{202b}\u{202c}\u{2067}\u{2069}\u{200b}\u{200c}\u{200d}\u{ad}\u{feff}\u{fe0f}"
  :typed  => "\u{640}\u{64b}\u{64c}\u{64d}\u{64e}\u{64f}\u{650}\u{651}\u{652}\u{670} "
}

// An Arabic letter has a character for each of its joined shapes, and a Latin one has wide forms.
table ways_to_write(source: Source, letter: Char) -> Text {
  :pasted | 'ح' => "ح\u{fea1}\u{fea2}\u{fea3}\u{fea4}"
  :pasted | 'س' => "س\u{feb1}\u{feb2}\u{feb3}\u{feb4}"
  :pasted | 'ش' => "ش\u{feb5}\u{feb6}\u{feb7}\u{feb8}"
  :pasted | 'ك' => "ك\u{fed9}\u{feda}\u{fedb}\u{fedc}"
  :pasted | 'ن' => "ن\u{fee5}\u{fee6}\u{fee7}\u{fee8}"
  :pasted | 'ي' => "ي\u{fef1}\u{fef2}\u{fef3}\u{fef4}"
  :pasted | 'a' => "aA\u{ff41}\u{ff21}"
  :pasted | '1' => "1\u{661}\u{6f1}\u{ff11}"
  :pasted | '9' => "9\u{669}\u{6f9}\u{ff19}"
  :typed  | 'ا' => "اأإآٱ"
  :typed  | 'ي' => "يى"
  :typed  | 'ه' => "هة"
  :typed  | '1' => "1\u{661}\u{6f1}\u{967}"
  _       | _   => "{letter}"
}

fn one_of(edit rng: Rng, chars: Str) -> Char { chars.char_list()[rng.below(chars.char_count())] }

// Only a paste has extras at its ends, or two of them in a row.
fn spelled(edit rng: Rng, source: Source, word: Str) -> Text {
  var text = ""
  for letter in word.chars {
    is_gap = source is :pasted or not text.is_empty()
    if is_gap and rng.below(3) == 0 { text.push_char(one_of(edit rng, extras(source))) }
    text.push_char(one_of(edit rng, ways_to_write(source, letter)))
    if source is :pasted and rng.below(3) == 0 { text.push_char(one_of(edit rng, extras(source))) }
  }

  text
}

// No two of these are the same, though some differ only in a hamza.
const words: List<Text> = ["مايه", "مائه", "ماءه", "ميه", "اومي1", "اؤمي1"]

// Enters 10 on shoot 1, as a crew bill, a receipt on advance 1, or the invoice of a new order.
fn Agency.spend(self, edit rng: Rng, payee: Str, reference: Str, category: Str) -> Reply {
  body = cost_of(reference, category, 10, payee: payee)
  match rng.below(3) {
    0 => @add_bill(1, body)
    1 => @add_receipt(1, body)
    else => {
      order = @add_order(1, cost_of("PO {rng.below(1 << 40)}", category, 10, payee: payee))
      @add_invoice(created(order), reference, 10)
    }
  }
}

// Each source's payees and references, which are few so that bills repeat.
const bills_from: List<(Source, List<Text>, List<Text>)> = [
  (:pasted, ["حسن", "حسين"], ["19", "91", "a19"]),
  (:typed, words, ["ا1", "1"]),
]

test "a bill is taken the first time and no other, however it's pasted or typed" (seed: Int) {
  with_agency(agency => {
    _ = created(advance_cash(created(agency.add_shoot([(1, 1)])), 100))
    var rng = random.new(seed), entered = Set<(Text, Text)>()
    for (source, names, serials) in bills_from {
      for _ in 0..24 {
        (name, serial) = (names[rng.below(names.size)], serials[rng.below(serials.size)])
        (payee, reference) = (spelled(edit rng, source, name), spelled(edit rng, source, serial))
        reply = agency.spend(edit rng, payee, reference, "crew")
        if entered.add((name, serial)) {
          expect reply.status() == 201
          expect reply.text_at("payee") == payee and reply.text_at("reference") == reference
        } else {
          expect refusal(reply) == "409 duplicate"
        }
      }
    }

    expect agency.producer.get("/jobs/1/actuals").json_at("totals.actual")
      == "{entered.size * 10}.00"
  })
}

test "a category is one line of the bill, however each route spells it" (seed: Int) {
  with_agency(agency => {
    var rng = random.new(seed)
    (dairy, shipping, lodging) = (agency.dairy, "شحن", "سكن")
    agency.agree_estimate(dairy, one_line(spelled(edit rng, :pasted, shipping), 30))
    overrun = created(agency.ask_overrun(dairy, spelled(edit rng, :pasted, shipping), 20))
    expect dairy.client.post("/overruns/{overrun}/approve", "").status() == 200

    // Four costs of 10 end up under shipping, and one stays under lodging.
    shoot = created(agency.add_shoot([(1, 1)]))
    advance = created(advance_cash(shoot, 100))
    _ = created(agency.add_bill(shoot, cost_of("1", spelled(edit rng, :pasted, shipping), 10)))
    _ = created(agency.add_receipt(advance, cost_of("2", spelled(edit rng, :pasted, shipping), 10)))
    order = created(agency.add_order(shoot, cost_of("3", spelled(edit rng, :pasted, shipping), 10)))
    _ = created(agency.add_invoice(order, "3", 10))
    moved = created(agency.add_bill(shoot, cost_of("4", spelled(edit rng, :pasted, lodging), 10)))
    expect agency.rematch(moved, dairy, spelled(edit rng, :pasted, shipping)).status() == 200
    _ = created(agency.add_bill(shoot, cost_of("5", spelled(edit rng, :pasted, lodging), 10)))

    expect dairy.client.get("/jobs/1/bill").json_at("lines")
      == `[{"category":"شحن","treatment":"reimbursable","estimate":30.00,"overruns":20.00,"billable":40.00}]`
    expect agency.producer.get("/jobs/1/actuals").json_at("totals.absorbed") == "10.00"
  })
}

test "each word is one line, and is spelled as it was first approved or spent on" (seed: Int) {
  with_agency(agency => {
    dairy = agency.dairy
    _ = created(advance_cash(created(agency.add_shoot([(1, 1)])), 100))

    // The costs come first, so that a line which kept its first cost's spelling would be noticed.
    var rng = random.new(seed), spent = Map<Text, Int>(), on_costs = Map<Text, Text>()
    for number in 0..14 {
      word = words[rng.below(words.size)]
      category = spelled(edit rng, :typed, word)
      is_moved = rng.below(4) == 0
      cost = created(
        agency.spend(edit rng, "Hassan", "{number}", if is_moved { "misc" } else { category })
      )
      if is_moved { expect agency.rematch(cost, dairy, category).status() == 200 }
      spent.get_or_insert(word, 0) += 10
      _ = on_costs.get_or_insert(word, category)
    }

    var approved = Map.of_pairs([(words[0], spelled(edit rng, :typed, words[0]))])
    agency.agree_estimate(dairy, one_line(approved[words[0]], 1000))
    for _ in 0..8 {
      word = words[rng.below(3)]
      category = spelled(edit rng, :typed, word)
      overrun = created(agency.ask_overrun(dairy, category, 1000))
      if rng.below(3) == 0 { continue }
      expect dairy.client.post("/overruns/{overrun}/approve", "").status() == 200
      _ = approved.get_or_insert(word, category)
    }

    billed = approved.map((word, category) => "{category} {spent.get(word) else 0}.00")
    absorbed = on_costs.filter_map((word, category) => {
      if approved.has(word) { none } else { "{category} {spent[word]}.00" }
    })

    expect by_line(dairy.client.get("/jobs/1/bill"), "billable").sorted() == billed.sorted()
    expect by_line(agency.producer.get("/jobs/1/actuals"), "actual").sorted()
      == (billed + absorbed).sorted()
  })
}

test "a category is shown in lower case, and not as it's compared" {
  with_agency(agency => {
    client = agency.dairy.client
    lines = ["Außendreh", "οδος", "ΦΩΣ"].map(category => (category, "reimbursable", Egp(1000)))
    agency.agree_estimate(agency.dairy, estimate_of(lines))
    shoot = created(agency.add_shoot([(1, 1)]))
    for category in ["AUSSENDREH", "ΟΔΟΣ", "φωσ"] {
      _ = created(agency.add_bill(shoot, cost_of(category, category, 100)))
    }

    billed: List<Text> = ["außendreh 100.00", "οδος 100.00", "φως 100.00"]
    expect by_line(client.get("/jobs/1/bill"), "billable") == billed
    expect by_line(agency.producer.get("/jobs/1/actuals"), "billable") == billed
    expect by_line(client.get("/estimates/1"), "amount")
      == ["außendreh 1000.00", "οδος 1000.00", "φως 1000.00"]
    expect backup_items(client.get("/jobs/1/backup")) == [
      "außendreh, Hassan, AUSSENDREH, 100.00",
      "οδος, Hassan, ΟΔΟΣ, 100.00",
      "φως, Hassan, φωσ, 100.00",
    ]
    expect agency.ask_overrun(agency.dairy, "Straße", 1).text_at("category") == "straße"
  })
}

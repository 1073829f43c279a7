// Keyboards, chats and PDFs give the same words in different characters. These tests draw such
// spellings, and expect the server to go by the words. They draw from a seed, since the first few
// generated values of a type are too plain to show anything.
import random { Rng }
import server/scenarios
import ./steps { advance_cash, created, one_line, paper, with_agency }

with scenarios

// Marks of direction, joiners, a soft hyphen, a byte order mark and a variation selector.
const invisible: Str = "\u{200e}\u{200f}\u{61c}\u{202a}\u{202b}\u{202c}\u{2067}\u{2069}\u{200b}\u{200c}\u{200d}\u{ad}\u{feff}\u{fe0f}"

// An Arabic letter has a character for each of its joined shapes, and a Latin one has wide forms.
table ways_to_write(plain: Char) -> Str {
  'ح'  => "ح\u{fea1}\u{fea2}\u{fea3}\u{fea4}"
  'س'  => "س\u{feb1}\u{feb2}\u{feb3}\u{feb4}"
  'ش'  => "ش\u{feb5}\u{feb6}\u{feb7}\u{feb8}"
  'ك'  => "ك\u{fed9}\u{feda}\u{fedb}\u{fedc}"
  'ن'  => "ن\u{fee5}\u{fee6}\u{fee7}\u{fee8}"
  'ي'  => "ي\u{fef1}\u{fef2}\u{fef3}\u{fef4}"
  'a'  => "aA\u{ff41}\u{ff21}"
  '1'  => "1\u{661}\u{6f1}\u{ff11}"
  '9'  => "9\u{669}\u{6f9}\u{ff19}"
  else => panic("the tests' words have only these characters")
}

fn one_of(edit rng: Rng, chars: Str) -> Char { chars.char_list()[rng.below(chars.char_count())] }

fn spelled(edit rng: Rng, word: Str) -> Text {
  var text = ""
  for char in word.chars {
    if rng.below(3) == 0 { text.push_char(one_of(edit rng, invisible)) }
    text.push_char(one_of(edit rng, ways_to_write(char)))
    if rng.below(3) == 0 { text.push_char(one_of(edit rng, invisible)) }
  }

  text
}

test "a bill is taken the first time and no other, however it's spelled" (seed: Int) {
  with_agency(agency => {
    shoot = created(agency.add_shoot([(1, 1)]))
    advance = created(advance_cash(shoot, 100))
    var rng = random.new(seed), entered = Set<(Text, Text)>()
    for number in 0..16 {
      (name, serial) = (["حسن", "حسين"][rng.below(2)], ["19", "91", "a19"][rng.below(3)])
      (payee, reference) = (spelled(edit rng, name), spelled(edit rng, serial))
      reply = match rng.below(3) {
        0 => agency.add_bill(shoot, paper(reference, "crew", 10, payee: payee))
        1 => agency.add_receipt(advance, paper(reference, "crew", 10, payee: payee))
        else => {
          order = created(agency.add_order(shoot, paper("PO {number}", "crew", 10, payee: payee)))
          agency.add_invoice(order, reference, 10)
        }
      }

      is_new = entered.add((name, serial))
      expect reply.status() == if is_new { 201 } else { 409 }
      if is_new {
        expect reply.text_at("payee") == payee and reply.text_at("reference") == reference
      } else {
        expect reply.text_at("code") == "duplicate"
      }
    }

    expect agency.producer.get("/jobs/1/actuals").json_at("totals.actual")
      == "{entered.size * 10}.00"
  })
}

test "a category is one line of the bill, however each route spells it" (seed: Int) {
  with_agency(agency => {
    var rng = random.new(seed)
    (dairy, shipping, lodging) = (agency.dairy, "شحن", "سكن")
    agency.agree_estimate(dairy, one_line(spelled(edit rng, shipping), 30))
    overrun = created(agency.ask_overrun(dairy, spelled(edit rng, shipping), 20))
    expect dairy.client.post("/overruns/{overrun}/approve", "").status() == 200

    // Four costs of 10 end up under shipping, and one stays under lodging.
    shoot = created(agency.add_shoot([(1, 1)]))
    advance = created(advance_cash(shoot, 100))
    _ = created(agency.add_bill(shoot, paper("1", spelled(edit rng, shipping), 10)))
    _ = created(agency.add_receipt(advance, paper("2", spelled(edit rng, shipping), 10)))
    order = created(agency.add_order(shoot, paper("3", spelled(edit rng, shipping), 10)))
    _ = created(agency.add_invoice(order, "3", 10))
    moved = created(agency.add_bill(shoot, paper("4", spelled(edit rng, lodging), 10)))
    expect agency.rematch(moved, dairy, spelled(edit rng, shipping)).status() == 200
    _ = created(agency.add_bill(shoot, paper("5", spelled(edit rng, lodging), 10)))

    expect dairy.client.get("/jobs/1/bill").json_at("lines")
      == `[{"category":"شحن","treatment":"reimbursable","estimate":30.00,"overruns":20.00,"billable":40.00}]`
    expect agency.producer.get("/jobs/1/actuals").json_at("totals.absorbed") == "10.00"
  })
}

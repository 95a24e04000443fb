// Ids and categories may be any text, and are chosen by people with a stake in the result.

import json
import lottery { Account, AuditError, DrawError, Link, Places, Turn, WithdrawError }
import ./helpers { account_for, draw_in_id_order, single }

// Each way that a name is printed.
fn texts_naming(name: Text) -> List<Text> {
  drawn = draw_in_id_order(Places { total: 1 }, [single("ann")])
  account = account_for(drawn, "ann")
  turn = Turn { step: 0, pool: :reserved(name), decision: :seated }
  [
    "{Account { ..account, id: name, party: [name] }}",
    "{Account { ..account, party: ["ann", name] }}",
    "{Account { ..account, turns: [turn] }}",
    "{Account { ..account, outcome: :won(:reserved(name)) }}",
    "{DrawError.duplicate_id(name)}",
    "{DrawError.unknown_link(name, "bo")}",
    "{DrawError.unknown_link("bo", name)}",
    "{DrawError.unreturned_links([Link { from: name, to: "bo" }])}",
    "{DrawError.unreturned_links([Link { from: "bo", to: name }])}",
    "{DrawError.unknown_category(name, "local")}",
    "{DrawError.unknown_category("bo", name)}",
    "{DrawError.duplicate_reserve(name)}",
    "{WithdrawError.unknown_entry(name)}",
    "{WithdrawError.already_withdrawn(name)}",
  ]
}

fn is_safe_line(line: Str) -> Bool { not line.chars.any(c => c.is_unsafe_to_print()) }

fn is_one_word(text: Str) -> Bool {
  not text.is_empty() and not text.chars.any(c => c.is_space() or c is ',' | '"')
}

const chars = "aé😀., \u{a0}\"\\\n\r\u{0}\u{1b}\u{7f}\u{85}\u{2028}\u{202e}\u{10feff}"

test "a name is printed as one word or as a JSON string, and changes nothing around it" {
  pieces: List<Text> = chars.char_list().map(c => "{c}") + [""]
  name = each(pieces) + each(pieces)
  patterns = texts_naming("NAME")
  for at, text in texts_naming(name) {
    (before, after) = patterns[at].replace(`"NAME"`, "NAME").cut_text("NAME")
    shown = text.strip_prefix(before)?.strip_suffix(after else panic("it has NAME"))
      else panic("the name changed the words around it")
    expect is_safe_line(shown)
    expect (shown == name and is_one_word(name)) or json.try_decode<Text>(shown) == name
  }
}

test "any account has a line for each turn and each absence, and three more" (account: Account) {
  lines = "{account}".split('\n').list()
  expect lines.size == account.turns.size + account.absences.size + 3
    and lines.all(line => is_safe_line(line))
}

// An AuditError may hold either of the other errors.
test "any error is one line" (error: AuditError) { expect is_safe_line("{error}") }

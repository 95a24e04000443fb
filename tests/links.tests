import lottery { Entry, Link, Places, RandomNumbers }
import ./helpers { draw_in_id_order, linked, single, with_local }
import ./model
import ./scenario { draws_from }

const no_numbers = RandomNumbers { values: [], below: 1_000_000_000_000 }

fn link(from: Str, to: Str) -> Link { Link { from, to } }

test "a stranger can't link to the winners and cost them their places" {
  entries: List<Entry> = [single("ann"), single("bo"), single("cy")]
  expect draw_in_id_order(Places { total: 2 }, entries).winners() == ["ann", "bo"]
  expect draw_in_id_order(
    Places { total: 2 },
    entries + [linked("mal", ["ann", "bo"])],
  ) fails :unreturned_links(_)
}

test "the refusal lists each link once, whatever the order of the entries and the numbers" {
  places = Places { total: 2 }
  var entries: List<Entry> = [
    single("ann"),
    single("bo"),
    single("cy"),
    linked("mal", ["bo", "ann", "bo"]),
  ]
  links: List<Link> = [link("mal", "ann"), link("mal", "bo")]
  numbers = each(
    RandomNumbers { values: [0, 0, 0, 0], below: 100 },
    RandomNumbers { values: [100, 0, 0, 0], below: 100 },
    RandomNumbers { values: [], below: 0 },
    no_numbers,
  )
  expect lottery.draw(places, entries, numbers) fails :unreturned_links(links)
  expect lottery.draw(places, entries.reversed(), numbers) fails :unreturned_links(links)
}

test "a repeated id, an unknown link and a fault in the reserves are reported first" {
  places = Places { total: 2 }
  entries: List<Entry> = [single("ann"), single("bo"), single("cy")]
  mal = linked("mal", ["bo", "ann", "bo"])
  expect draw_in_id_order(places, entries + [mal, single("cy")]) fails :duplicate_id("cy")
  expect draw_in_id_order(with_local(1, 2), entries + [mal]) fails :reserves_exceed_total

  names_zed = linked("mal", mal.links + ["zed"])
  expect draw_in_id_order(places, entries + [names_zed]) fails :unknown_link("mal", "zed")
}

test "a link isn't returned by way of someone else" {
  entries = [linked("ann", ["bo"]), linked("bo", ["cy"]), linked("cy", ["ann"])]
  links: List<Link> = [link("ann", "bo"), link("bo", "cy"), link("cy", "ann")]
  expect draw_in_id_order(Places { total: 3 }, entries) fails :unreturned_links(links)
}

test "returned links chain, and a repeated link or a link to oneself means nothing" {
  entries = [
    linked("ann", ["bo"]),
    linked("bo", ["ann", "cy", "cy"]),
    linked("cy", ["bo"]),
    linked("dee", ["dee"]),
  ]

  drawn = draw_in_id_order(Places { total: 3 }, entries)
  expect drawn.winners() == ["ann", "bo", "cy"] and drawn.waiting() == [["dee"]]
}

test "unreturned links are sorted by the first id and then the second, byte by byte" {
  entries = [
    linked("é", ["a"]),
    linked("ab", ["B"]),
    linked("a", ["z", "B"]),
    single("B"),
    single("z"),
  ]
  links: List<Link> = [link("a", "B"), link("a", "z"), link("ab", "B"), link("é", "a")]
  expect draw_in_id_order(Places { total: 1 }, entries) fails :unreturned_links(links)
}

test "a draw with no numbers finds the unreturned links, or else asks for numbers" (seed: u32) {
  for given in draws_from(seed).filter(given => not given.entries.is_empty()) {
    links = model.unreturned_links(given.one_sided)
    if links.is_empty() {
      expect lottery.draw(given.places, given.one_sided, no_numbers) fails :too_few_numbers
    } else {
      expect lottery.draw(given.places, given.one_sided, no_numbers) fails :unreturned_links(links)
    }
  }
}

import lottery { Entry, Places }
import ./helpers { draw_in_id_order, linked, single }

test "a stranger can't link to the winners and cost them their places" {
  entries: List<Entry> = [single("ann"), single("bo"), single("cy")]
  expect draw_in_id_order(Places { total: 2 }, entries).winners() == ["ann", "bo"]
  expect draw_in_id_order(Places { total: 2 }, entries + [linked("mal", ["ann", "bo"])]) fails _
}

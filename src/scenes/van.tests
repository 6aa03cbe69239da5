// Loading the van by hand.
import tasks
import ../main { with_server }
import ./helpers { Merch, new_band }

with main

test "the van has what was loaded, and a change that it can't bear is refused whole" {
  with_server(() => {
    band = new_band()
    Merch { medium, lp, .. } = band.add_merch()
    expect band.load([(medium, 40), (lp, 10)]).status() == 204
    expect band.load([(medium, -2)]).status() == 204
    expect band.load([(medium, 5), (lp, -11)]).status() == 409
    expect band.load([(medium, 5), (medium, 5)]).text_at("code") == "bad_sku"
    expect band.van() == [38, 0, 10]
    expect band.seller.get("{band.path}/van/changes").int_at("items.size") == 3
  })
}

test "when two people take the last units at once, only one gets them" {
  with_server(() => {
    band = new_band()
    Merch { lp, .. } = band.add_merch()
    _ = band.load([(lp, 10)])
    expect tasks.map_index(2, _ => band.load([(lp, -7)]).status()).sorted() == [204, 409]
    expect band.van() == [0, 0, 3]
  })
}

// The price list, and each item's terms.
import server/scenarios { Reply }
import ../main { with_server }
import ./helpers { new_band }

with main

test "a manager keeps the list of items, and each size is on it once" {
  with_server(() => {
    band = new_band()
    merch = band.add_merch()
    (shirt, lp) = ("{band.path}/items/{merch.shirt}", "{band.path}/skus/{merch.lp}")
    expect band.manager.post("{shirt}/skus", `{"size":"XXL","price":27.5}`).status() == 201
    expect band.manager.post("{shirt}/skus", `{"size":"M","price":25}`).status() == 409
    expect band.manager.patch(shirt, `{"print_days":null}`).json_at("print_days") == "null"
    expect band.manager.patch(lp, `{"price":28}`).json_at("price") == "28.00"
    expect band.manager.patch(lp, `{"price":-1}`).status() == 400
    expect band.manager.patch(lp, `{"price":1.005}`).status() == 400

    listed = band.seller.get("{band.path}/items")
    expect listed.int_at("items.size") == 2 and listed.json_at("items.0.skus.2.price") == "27.50"
  })
}

// `at` is the start of the item's path in the reply.
fn terms_in(reply: Reply, at: Str = "") -> List<Text> {
  ["pack", "min_run", "unit_cost", "notice_days"].map(term => reply.json_at("{at}{term}"))
}

test "an item shows its terms, and each can be changed or cleared by itself" {
  with_server(() => {
    band = new_band()
    added = band.manager.post(
      "{band.path}/items",
      `
        {"name":"Cap","kind":"apparel","skus":[{"size":"One","price":15}],
         "pack":1000,"min_run":10000,"unit_cost":1000000,"notice_days":365}
        `,
    )
    expect terms_in(added) == ["1000", "10000", "1000000.00", "365"]

    cap = "{band.path}/items/{added.text_at("id")}"
    expect terms_in(band.manager.patch(cap, `{"pack":1,"notice_days":null}`))
      == ["1", "10000", "1000000.00", "null"]
    _ = band.manager.patch(cap, `{"min_run":1,"unit_cost":0,"notice_days":1}`)
    _ = band.add_merch()
    listed = band.seller.get("{band.path}/items")
    expect terms_in(listed, "items.0.") == ["1", "1", "0.00", "1"]
    expect terms_in(listed, "items.1.") == ["null", "null", "null", "null"]
  })
}

test "a term that's bad, or is a seller's, is refused and changes nothing" {
  with_server(() => {
    band = new_band()
    (list, shirt) = ("{band.path}/items", band.add_merch().shirt)
    before = band.manager.get(list).body
    for term in [
      `"pack":0`,
      `"pack":1001`,
      `"pack":1.5`,
      `"min_run":0`,
      `"min_run":10001`,
      `"unit_cost":-1`,
      `"unit_cost":1.005`,
      `"unit_cost":1000000.01`,
      `"notice_days":0`,
      `"notice_days":366`,
    ] {
      expect band.manager.patch("{list}/{shirt}", `{"name":"Cap",` + term + "}").status() == 400
      cap = `{"name":"Cap","kind":"apparel","skus":[{"size":"One","price":15}],` + term + "}"
      expect band.manager.post(list, cap).status() == 400
    }

    expect band.seller.patch("{list}/{shirt}", `{"pack":12}`).status() == 403
    expect band.manager.get(list).body == before
  })
}

test "a new item with several faults is refused for the first of them" {
  with_server(() => {
    band = new_band()
    body = `{"name":"Cap","kind":"hat","skus":null,"unheard_of":1}`
    expect band.manager.post("{band.path}/items", body).text_at("field") == "kind"
  })
}

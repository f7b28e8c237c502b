// These tests open the catalogs that earlier programs saved.
import big { Nat }
import codec
import system { FakeDisk }
import ./selection { Selection }
import ./store { finish, listed_names, new_store }

with Fs, Disk, FileInfo, FileControl = FakeDisk.new()

fn make_store_with_catalog(options: [Text], hex: Str) {
  finish(new_store(options))
  var pages = pager.open("store", :writing, 8)
  blob.save(edit pages, first_page, codec.from_hex(hex) else panic("it's hex"))
  pages.commit()
  pages.close()
}

test "a store from before there was a mark has the default limit, and a mark of 0" {
  // What that program saved after `init a b` and `save spring`.
  make_store_with_catalog(
    ["a", "b"],
    "83bf628d83599401644161004162016246737072696e6782b82e45600102",
  )

  var pages = pager.open("store", :reading, 8), engine = store.open("store", :reading, 8)
  expect load(edit pages).trigger == Trigger { setting: :on, mark: 0 }
  expect engine.count(Selection { reference: "spring" }) == Nat.from_u64(4)
}

test "a store from before there was rename can be renamed in, and its reference keeps its names" {
  // What that program saved after `init a b`, `save spring`, `declare c` and `auto 7`.
  make_store_with_catalog(
    ["a", "b", "c"],
    "844247bf628d83599482da23d1c800c10ce80701664161004162014163026246737072696e6782b82e45600102",
  )

  var engine = store.open("store", :writing, 8)
  engine.rename("a", "z")
  finish(engine)

  engine = store.open("store", :reading, 8)
  expect listed_names(edit engine, none) == ["z", "b", "c"]
  expect listed_names(edit engine, "spring") == ["a", "b"] and engine.threshold()?.limit == 7
}

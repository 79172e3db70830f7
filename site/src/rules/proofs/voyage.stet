// Why trading in one port comes to an end. A good that has been sold there isn't bought again, so
// each lot that's traded lowers `goods_unsold`, or else `lots_to_go`.
part of voyage

spec fn is_nearer_done(here: Situation, earlier: Situation) -> Bool {
  goods_unsold(here) < goods_unsold(earlier)
    or goods_unsold(here) == goods_unsold(earlier) and lots_to_go(here) < lots_to_go(earlier)
}

spec fn goods_unsold(here: Situation) -> Int {
  one_if_unsold(here, :cloth) + one_if_unsold(here, :gold) + one_if_unsold(here, :porcelain)
}

spec fn one_if_unsold(here: Situation, good: Good) -> Int {
  if here.sold_here.has(good) { 0 } else { 1 }
}

// A lot that's bought takes up room in the hold. Once its good is being sold, it's one more to
// sell.
spec fn lots_to_go(here: Situation) -> Int {
  here.hold + signed_lots(here, :cloth) + signed_lots(here, :gold) + signed_lots(here, :porcelain)
}

spec fn signed_lots(here: Situation, good: Good) -> Int {
  if here.sold_here.has(good) { here.cargo.of(good) } else { -here.cargo.of(good) }
}

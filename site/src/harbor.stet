// The open harbor, where the player builds whatever they like.
import ./blocks { Family, Trade }
import ./level { Level }

// There are enough of these blocks to fill every cell.
const plenty = 60

pub const harbor = Level {
  name: "harbor",
  kind: :harbor,
  title: "The Open Harbor",
  brief: "Build whatever you like, homes and shops included. Find customers for every shop, "
    + "or clear the quay and start afresh.",
  stock: [
    (:room, plenty),
    (:balcony, plenty),
    (:stairs, plenty),
    (:arch, plenty),
    (:ladder, plenty),
    (:stone, plenty),
    (:roof, plenty),
    (:tree, plenty),
    (:home, Family.all.size),
    (:shop, Trade.all.size),
  ],
  given: `............ ............ ............ ............ ............ ___~~~______`,
  opening: `......^..... ..^...m.^... .]tR=)R=h.^. ]1R(=)2[3=j. ]bR...R[R=4T ___~~~______`,
}

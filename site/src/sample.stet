// Gannet Haven, the marina that the page starts with. Its dates are counted from the first visit.
import ./berths { Berth, Boat, Holder, Name }
import ./days { Day, Stay }
import ./marina { Marina }
import ./measures { Depth, Span }

// `away` is how many more nights the holder is gone for.
table Slip | dock: Str | length: Span | width: Span | depth: Depth | holder: Str      | away: Int {
  a1       | "Inner"   | 7.5          | 2.8         | 1.2          | "Nell Trewin"    | 0
  a2       | "Inner"   | 7.5          | 2.8         | 1.4          | "Sam Okafor"     | 9
  a3       | "Inner"   | 8.5          | 3.1         | 1.5          | "Priya Nair"     | 6
  a4       | "Inner"   | 8.5          | 3.1         | 1.7          | "Tom Hocking"    | 0
  a5       | "Inner"   | 9.5          | 3.4         | 1.8          | "Greta Lund"     | 2
  a6       | "Inner"   | 9.5          | 3.4         | 2.0          | "Owen Pascoe"    | 23
  b1       | "Middle"  | 10.5         | 3.7         | 2.0          | "Ines Duarte"    | 0
  b2       | "Middle"  | 10.5         | 3.7         | 2.2          | "Hugh Rowe"      | 4
  b3       | "Middle"  | 11.5         | 3.9         | 2.3          | "Maggie Carne"   | 10
  b4       | "Middle"  | 11.5         | 3.9         | 2.4          | "Yusuf Demir"    | 1
  b5       | "Middle"  | 12.0         | 4.1         | 2.1          | "Clare Jago"     | 12
  b6       | "Middle"  | 12.0         | 4.1         | 2.6          | "Ben Achterberg" | 7
  c1       | "Outer"   | 13.0         | 4.4         | 2.8          | "Rosa Marin"     | 5
  c2       | "Outer"   | 13.0         | 4.4         | 3.0          | "Alec Penrose"   | 0
  c3       | "Outer"   | 14.5         | 4.7         | 3.1          | "Mei Tanaka"     | 16
  c4       | "Outer"   | 14.5         | 4.7         | 3.3          | "Jack Tonkin"    | 8
  c5       | "Outer"   | 16.0         | 5.1         | 3.5          | "Astrid Holm"    | 0
  c6       | "Outer"   | 14.0         | 8.0         | 2.7          | "Luc Kerjean"    | 3
  q1       | "Quay"    | 9.0          | 3.5         | 0.9          | ""               | 0
  q2       | "Quay"    | 13.5         | 4.5         | 2.5          | ""               | 0
  q3       | "Quay"    | 20.0         | 6.0         | 3.8          | ""               | 0
}

fn Slip.berth(self, today: Day) -> Berth {
  returns: Day? = if @away > 0 { today + @away } else { none }
  Berth {
    name: @name.upper_ascii(),
    dock: @dock,
    length: @length,
    width: @width,
    depth: @depth,
    holder: Name.of(@holder).map(name => Holder { name, returns }),
  }
}

table Visitor | title: Str   | slip: Slip | length: Span | beam: Span | draft: Span | nights: Int {
  dabchick    | "Dabchick"   | :a3        | 7.9          | 2.7        | 1.1         | 2
  kittiwake   | "Kittiwake"  | :b3        | 10.9         | 3.6        | 1.9         | 5
  morgenster  | "Morgenster" | :c4        | 13.8         | 4.3        | 2.2         | 8
  petrel      | "Petrel"     | :q2        | 12.2         | 3.9        | 1.8         | 0
}

pub fn marina(today: Day) -> Marina {
  var haven = Marina(Slip.all.map(slip => slip.berth(today)), 0.3)
  for visitor in Visitor.all {
    boat = Boat { length: visitor.length, beam: visitor.beam, draft: visitor.draft }
    stay = Stay { from: today - 1, until: today + visitor.nights }
    _ = haven.place(visitor.title, boat, stay, Int(visitor.slip)) catch _ {
      panic("a sample guest doesn't fit")
    }
  }

  haven
}

// The country: its towns, the roads between them and the hills around them.
import ./geometry { Column, Compass, Row, Square }

// The places where a crew can set up. The map shows the first three letters of each.
pub table Town | title: Str | column: Column | row: Row {
  alder        | "Alder"    | 2              | 1
  bison        | "Bison"    | 8              | 1
  cutbank      | "Cutbank"  | 14             | 2
  dunning      | "Dunning"  | 21             | 1
  elkhorn      | "Elkhorn"  | 5              | 4
  fossil       | "Fossil"   | 11             | 5
  garnet       | "Garnet"   | 17             | 5
  harlan       | "Harlan"   | 21             | 6
  ione         | "Ione"     | 2              | 7
  jasper       | "Jasper"   | 8              | 8
  kiowa        | "Kiowa"    | 14             | 8
  lamar        | "Lamar"    | 19             | 8
  mesa         | "Mesa"     | 5              | 11
  nolan        | "Nolan"    | 11             | 11
  otis         | "Otis"     | 16             | 11
  pawnee       | "Pawnee"   | 22             | 11
  quill        | "Quill"    | 2              | 14
  rush         | "Rush"     | 8              | 14
  sable        | "Sable"    | 13             | 14
  tipton       | "Tipton"   | 19             | 14
}

pub fn Town.square(self) -> Square { Square { column: @column, row: @row } }

// Each road runs along a row, a column or a diagonal, so that the map can draw it truly.
pub const roads: List<(Town, Town)> = [
  (:alder, :bison),
  (:alder, :elkhorn),
  (:alder, :ione),
  (:bison, :elkhorn),
  (:bison, :jasper),
  (:cutbank, :fossil),
  (:cutbank, :garnet),
  (:dunning, :garnet),
  (:dunning, :harlan),
  (:elkhorn, :ione),
  (:elkhorn, :mesa),
  (:fossil, :garnet),
  (:fossil, :jasper),
  (:fossil, :kiowa),
  (:garnet, :kiowa),
  (:harlan, :lamar),
  (:ione, :quill),
  (:jasper, :kiowa),
  (:jasper, :mesa),
  (:jasper, :nolan),
  (:kiowa, :lamar),
  (:kiowa, :nolan),
  (:lamar, :otis),
  (:lamar, :pawnee),
  (:mesa, :quill),
  (:mesa, :rush),
  (:nolan, :otis),
  (:nolan, :rush),
  (:otis, :sable),
  (:otis, :tipton),
  (:pawnee, :tipton),
  (:rush, :sable),
]

// The farther away a flash is, the lower it is in the sky. So high ground in the next square hides
// the flashes that way that are beyond some distance.
pub table Terrain | hides_beyond_km: u16? {
  plain           | none
  hills           | 260
  mountains       | 160
}

const relief: List<Text> = [
  "^^..n...................",
  "^^.......nn..nn.........",
  "^........n.....n......n.",
  "^....n................nn",
  "^..^^.n...nn............",
  "^.....n...........nn....",
  "^^...............n....n.",
  "^^.^...n..............n.",
  "^..^^..n................",
  "^..^^.........nn...n....",
  "^...^......n..........nn",
  "^...^.....n.............",
  "^...............n.......",
  "^^......n...nn..........",
  "^^.nn...............nn..",
  "^^^.n..nn..........nn...",
]

pub fn terrain(square: Square) -> Terrain {
  match relief[square.row][square.column] {
    '^' => :mountains
    'n' => :hills
    else => :plain
  }
}

// What a camera in this town has in front of it when it looks that way.
pub fn Town.skyline(self, way: Compass) -> Terrain {
  next = Square.at(@column + way.east_step, @row + way.south_step) else return :plain
  terrain(next)
}

// The length of the shortest drive.
pub fn Town.road_km(self, to: Town) -> u16 { shortest_drives[Int(self)][Int(to)] }

const shortest_drives: List<List<u16>> = find_shortest_drives()

// Floyd and Warshall's algorithm.
fn find_shortest_drives() -> List<List<u16>> {
  count = Town.all.size
  no_way_yet: u16 = 30_000
  var km = List.filled(count, List.filled(count, no_way_yet))
  for town in 0..count { km[town][town] = 0 }
  for (from, to) in roads {
    length = u16(from.square().center().to(to.square().center()).km())
    km[Int(from)][Int(to)] = length
    km[Int(to)][Int(from)] = length
  }

  for via in 0..count {
    for from in 0..count {
      for to in 0..count {
        km[from][to] = min(km[from][to], km[from][via] + km[via][to])
      }
    }
  }

  km
}

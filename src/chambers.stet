// The supplied chambers, in the order of play. plan.stet explains the symbols.
import ./chamber { Chamber }

pub const all: List<Chamber> = [
  Chamber {
    name: "First Light",
    advice: "Push the glass into a pit. Its reflection does the same.",
    notches: [:vertical],
    solution: "ruuuuullllddddddd",
    plan: """
          # # # # # # #
        # # . . . . . # #
      # # . . . o . . . # #
      # . . . . . . . . . #
      # # # o # # # o # # #
      # . . . . # . . . . #
      # . . . . # . R . . #
      # . . . . # . . . . #
      # # . . . # @ . . # #
        # # . . # . . # #
          # > # # # # #
      """,
  },
  Chamber {
    name: "Narrow Ways",
    advice: "Glass blocks corridors. Mind where the reflections end up.",
    notches: [:horizontal],
    solution: "lddrrlluurrdrdddlddr",
    plan: """
          # # # # # # #
        # # . . . . . # #
      # # . . . # . @ . # #
      # . . # . # . # . . #
      # . . . . # . . . . #
      # . # # # . # # # . #
      # . . . . # . . R . #
      # . . # . # . # G . #
      # # . . . # . . . > #
        # # . . . . . # #
          # # # # # # #
      """,
  },
  Chamber {
    name: "Four Rooms",
    advice: "Two mirrors make four of everything, except you.",
    notches: [:cross],
    solution: "uuuulurullllllul",
    plan: """
            # # # # # # #
          # # . . # . . # #
        # > . . . # . . . # #
      # # . . . . o . . . . # #
      # . . . . . # . . . . . #
      # . . . . # # # . . . . #
      # # # o # # o # # o # # #
      # . . . . # # # . . . . #
      # . . . . . # . R G . . #
      # # . . . . o . . @ . # #
        # # . . . # . . . # #
          # # . . # . . # #
            # # # # # # #
      """,
  },
  Chamber {
    name: "Hairline",
    advice: "A scratch is in one sector only. It stops glass, but not you.",
    notches: [:cross],
    solution: "lurdrddldrulddd",
    plan: """
          # # # # # # #
        # # # o . o # # #
      # # o # . . . # o # #
      # # # . . . . . # # #
      # o . . . . . . . o #
      # . . . @ . . . . . #
      # o . . . . R . . o #
      # # # . x . . . # # #
      # # o # . . . # o # #
        # # # o . o # # #
          # # > # # # #
      """,
  },
  Chamber {
    name: "Splinter",
    advice: "A long shard sinks only when all of it is over pits.",
    notches: [:cross],
    solution: "rdlululuudruuldluuuu",
    plan: """
            # > # # # # #
          # # . # . # . # #
        # # # o # o # o # # #
      # # # # . R o . . # # # #
      # . o . x R . . . . o . #
      # # # . . . G . . . # # #
      # . o o . . . . . o o . #
      # # # . . . . @ . . # # #
      # . o . . . . . . . o . #
      # # # # . . o . . # # # #
        # # # o # o # o # # #
          # # . # . # . # #
            # # # # # # #
      """,
  },
  Chamber {
    name: "Slantwise",
    advice: "In a slanting mirror, a push across is a push up or down.",
    notches: [:diagonals],
    solution: "rlddruruuldrdluldrdlll",
    plan: """
            # # # # # # #
          # # o . o . o # #
        # # # . . . . . # # #
      # # # . . . . . . . # # #
      # o . . o . . . o . . o #
      # . . . . # . # . . . . #
      # o @ . . x . . . . . o #
      # . . R . # . # . B B . #
      > o . . o . . . o . . o #
      # # # . . . G . x . # # #
        # # # . . . . . # # #
          # # o . o . o # #
            # # # # # # #
      """,
  },
  Chamber {
    name: "Rose Window",
    advice: "Eight sectors. Glass merges on a mirror, and splits as it leaves.",
    notches: [:star],
    solution: "ddluudruuuuluuldrrldlurullu",
    plan: """
            # # # # # # #
          # > # . # . # # #
        # # o . . . . . o # #
      # # o # . R G . . # o # #
      # # . . o . . . o . . # #
      # . . . . B . . . . . . #
      # # . . . . . . . . . # #
      # . . . . . @ . x . . . #
      # # . . o . . . o . . # #
      # # o # . . . . . # o # #
        # # o . . . x . o # #
          # # # . # . # # #
            # # # # # # #
      """,
  },
  Chamber {
    name: "Logjam",
    advice: "There's nowhere to sink it. You'll have to make room.",
    notches: [:cross],
    solution: "uuurrrdrddluludrrulullrrddlurulddrddddlddrr",
    plan: """
            # # # # # # #
          # # # # . # # # #
        # # . . . . . . . # #
      # # . . R . . . . . . # #
      # # . G . # . # . . . # #
      # # . . # # @ # # . . # #
      # . . . . . # . . . . . #
      # # . . # # . # # B B # #
      # # . . . # . # . . . # #
      # # . . . . . x . . . # #
        # # . . . . . . . > #
          # # # # . # # # #
            # # # # # # #
      """,
  },
  Chamber {
    name: "The Brass Rim",
    advice: "Step on the rim to change the mirrors. Only true pieces stay put.",
    notches: [:vertical, :falling],
    solution: "rudddddddllllddl",
    plan: """
          # = # # # = #
        # # . . o @ . # #
      # # . . . o . R . # #
      = . . . . o . . . . =
      # . . . # o # . . . #
      # o o o o o o o o o #
      # . . . # o # . . . #
      = . . . . o . . . . =
      # # . . . o . . . # #
        # > . . o . . # #
          # = # # # = #
      """,
  },
  Chamber {
    name: "Ferry",
    advice: "Sunk glass is reflected too, so a bridge can move.",
    notches: [:vertical, :horizontal],
    solution: "dldlddullllduuulllrrdruuuuuuurrrdddrrrr",
    plan: """
          # = # # # = #
        # # . . o G . # #
      # # . . . o . . . # #
      = R . . . o . . . . =
      # . . . . o . . . . >
      # o o o o o o o o o #
      # . . . . o . . . @ #
      = . . . . o . . . . =
      # # . . . o . . . # #
        # # . . o . . # #
          # = # # # = #
      """,
  },
  Chamber {
    name: "Compass Rose",
    advice: "The tube won't turn if a reflection has no room. Space shows it.",
    notches: [:cross, :diagonals],
    solution: "druurrdululddldudrrrrd",
    plan: """
            # # # # # # #
          # = x o . o . = #
        # # . . # . # . . # #
      # = . . . . . . . . . = #
      # . . . . . # . . . . . #
      # o # . . . # . . . # o #
      # . . . # # # # # . G . #
      # o # . . . # . . . # o #
      # . . . . . # . . . . . #
      # = . . . . . . . . . = #
        # # @ R # . # . . # #
          # = . o . o . = #
            # # # # > # #
      """,
  },
  Chamber {
    name: "Four Shores",
    advice: "Three shards, and a long way round.",
    notches: [:vertical, :horizontal],
    solution: "dldllldurrdlururrrlldldldduurullllldddurulurrrrdruuuuuuullllllll",
    plan: """
            # = # # # = #
          # # . . o . . # #
        # # . . . o . . . # #
      # > . . . . o . . . . # #
      = . . . # # o # # . . . =
      # . . . # . o . # . . . #
      # o o o o o o o o o o o #
      # . . x # . o . # . . @ #
      = . . . # # o # # . . . =
      # # . . . . o . . . . # #
        # # . B G o . . . # #
          # # R . o . . # #
            # = # # # = #
      """,
  },
  Chamber {
    name: "Bud and Bloom",
    advice: "One mirror leaves room to work. Four reach everywhere.",
    notches: [:vertical, :star],
    solution: "rdlduduruuuldlllrdudruurdruuullll",
    plan: """
            # = # # # = #
          # = . . # . . = #
        # # . . o # o . . # #
      # = . . . . # . . . . = #
      = . . . . . o . . . . . =
      > . o . . # o # . . o . #
      # # # # o o # o o # # # #
      # . o . . # o # . . o . #
      = . . . x . o . . . G . =
      # = . @ R . # . . . G = #
        # # . . o # o . . # #
          # = B . # . . = #
            # = # # # = #
      """,
  },
  Chamber {
    name: "The Eyepiece",
    advice: "Three sets of mirrors stand between you and daylight.",
    notches: [:cross, :diagonals, :star],
    solution: "ruudrddlurulrrlrlrllududrdllrrurdddddddrrdudluldlldddl",
    plan: """
            # # = # = # #
          # = . . o . . = #
        # # . . . @ . . . # #
      # = . o . . o . . o . = #
      # . . . # # # # # . . . #
      = . . . # . . . # . . R =
      # o . o # . o . # o . o #
      = . . V # . . . # . . . =
      # . . x # # # # # . . . #
      # = . o . . o x . o . = #
        # # . . . . B B . # #
          # = . . o . G = #
            # # = > = # #
      """,
  },
]

// The build plays each solution through, by the same rules as the player.
const are_all_solved: Bool = all.all(supplied => supplied.has_working_solution())

pub proof fn every_solution_works() { claim are_all_solved }

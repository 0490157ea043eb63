// The twelve set cones, in the order that they're played. rules/notation.stet explains the letters.

pub data Level { name: Text, note: Text, par: Int, orders: Text, sides: List<Text> }

pub const levels: List<Level> = [
  Level {
    name: "First cut",
    note: "The knife takes only the pieces that touch the dashed line. Find the side whose cut matches the first ticket, turn it to the knife, and shave.",
    par: 2,
    orders: "mp omm",
    sides: [
      "mmpm momm pmo mm",
      "mopm1 mmp1 omm1 pm1",
      "momm2 pmmp2 mom2 mm2",
      "pmmo mpmm mmp om",
      "mpmo1 ommm1 mopm1 mp1",
    ],
  },
  Level {
    name: "The far side",
    note: "Every turn cooks the two sides opposite the knife. A raw piece needs two turns at the grill, so sometimes you turn just to cook.",
    par: 4,
    orders: "pm mm",
    sides: ["mpmm1 mom1 mp1", "ommp mpom mm", "mmpm1 pom1 om1", "mpmo mmp pm", "pmom2 mmpm2 mo2"],
  },
  Level {
    name: "Trimmings",
    note: "This order is buried. Shave off what's in the way, and then cook the raw piece that you uncover.",
    par: 4,
    orders: "opm",
    sides: ["mpmm mom mp", "mmom1 mmp1 pom1", "pmm mmpo om", "mmo pmm mp", "opmp mmom pm"],
  },
  Level {
    name: "Where there's smoke",
    note: "A crisp piece burns on its next turn at the grill, and that ends the shift. Keep it away from the flames, or shave it off.",
    par: 5,
    orders: "mo pp",
    sides: [
      "mpm1 omm1 mo1", "mmom1 pmmo1 mp1", "ommp mpmp pm", "pmo1 mmpm3 omm1", "mmm1 mpo1 pom1",
    ],
  },
  Level {
    name: "Two birds",
    note: "A turn that serves one customer can cook for the next.",
    par: 5,
    orders: "pmo opm oom",
    sides: ["pmom mpmp oom", "mmop1 mo1 mmo1", "mop2 mpm2 mmo2", "poo1 ooo1 mmm1", "pmp pooo mp"],
  },
  Level {
    name: "Lunch hour",
    note: "Pieces in a hollow cook too, even while the knife can't reach them.",
    par: 6,
    orders: "pmm op pm",
    sides: [
      "mmmm mpo op mm",
      "mmp2 mmm2 pmo2 mop2",
      "opp ppm po mpm",
      "mom1 omoo1 mppp1 pm1",
      "moop1 oopm1 pp1 mm1",
    ],
  },
  Level {
    name: "Second helpings",
    note: "One customer's cut can uncover the next one's.",
    par: 8,
    orders: "ooom mppp ppmm mp",
    sides: [
      "pomm1 mmmp1 mop1 om1",
      "mpp omp opmo pm",
      "ppm1 mmpp1 oop1 mmp1",
      "mmmo mom omm pm",
      "mpo ppo pmo mmm",
    ],
  },
  Level {
    name: "Tall order",
    note: "Trim early, so that what's underneath has time to cook.",
    par: 9,
    orders: "pp mompp pmoom opm",
    sides: [
      "momm pmm mmp omm oo",
      "mpmp1 ommp1 mm1 mmo1 oom1",
      "moom mmp pm mm opm",
      "mmo mmmp mm omoo mmp",
      "mpmo1 mmo1 mom1 mop1 omp1",
    ],
  },
  Level {
    name: "The big cone",
    note: "This one has seven sides, and the grill still reaches only two.",
    par: 6,
    orders: "pm op mpmo",
    sides: [
      "momo2 mpmp2 mp2 mo2",
      "mpm1 oom1 momm1 mmm1",
      "mmm momp pmpm mo",
      "pmp pmo mmop mop",
      "mpp mmo mm om",
      "mpm pmm pmm oo",
      "mpm1 omp1 mpmm1 mmo1",
    ],
  },
  Level {
    name: "Match day",
    note: "There's barely a turn to spare, so make each one shave and cook something useful.",
    par: 8,
    orders: "mm mmpp mpom op",
    sides: [
      "omm1 mmop1 mpo1 pm1",
      "omom1 mom1 ppom1 omm1",
      "mpp1 omp1 moom1 mmm1",
      "mpm opm mpom op",
      "mmo mmpp pmm mm",
      "mmmm1 opm1 oopm1 mmp1",
      "pmmo1 mpm1 mmmp1 om1",
    ],
  },
  Level {
    name: "Friday night",
    note: "Look at the back of the line before you start on the front.",
    par: 9,
    orders: "mpmmo mopom mmmoo poopp",
    sides: [
      "pmo1 omom1 om1 mm1 op1",
      "ppm ppp mmm mmm mmo",
      "ppmm oom mom opo ppo",
      "moom1 pom1 mpom1 mp1 mom1",
      "mopp1 pmp1 pm1 pomm1 pmo1",
      "mmm1 omo1 mmp1 omo1 omm1",
      "mom mmm om pomo mp",
    ],
  },
  Level {
    name: "Last orders",
    note: "Five customers, thirty-five stacks and one knife. Good luck, chef.",
    par: 10,
    orders: "ppo mo ompom pmmpm pommm",
    sides: [
      "pmmp mmmp op ompo oo",
      "opop2 opmo2 ompm2 pm2 opm2",
      "mmp mmmm mom mop opm",
      "oom1 mmm1 po1 omo1 mpo1",
      "mopm2 mpp2 ommm2 mo2 mp2",
      "ppop omop mp mmmo omo",
      "mpo momm omp mmoo omm",
    ],
  },
]

// The course of cards, from easiest to hardest.

// In a diagram, each cell has its block's letter and then N, S or # for plain metal. An empty cell
// is two dots.
pub data Lesson { title: Text, tip: Text, diagram: Text }

pub const lessons: List<Lesson> = [
  Lesson {
    title: "One bar",
    tip: "Lines burst out of each pole and loop round to the other. Find the two bursts on the"
      + " card, and lay the bar's ends on the same cells.",
    diagram: """
      .. aN ..
      .. a# ..
      .. aS ..
      """,
  },
  Lesson {
    title: "Arches",
    tip: "Unlike poles reach for each other. Where lines run straight from one burst into the "
      + "next, one is north and the other is south. If yours repel, swap one bar's poles.",
    diagram: """
      aN a# aS
      .. .. ..
      bS b# bN
      """,
  },
  Lesson {
    title: "Standoff",
    tip: "Like poles repel. Their lines swerve apart, and leave a calm spot between them where"
      + " the filings lie any way.",
    diagram: """
      .. .. .. .. ..
      aN aS .. bS bN
      .. .. .. .. ..
      """,
  },
  Lesson {
    title: "The other hand",
    tip: "A hook has a left hand and a right. If no turn puts both its poles on bursts, flip "
      + "it over.",
    diagram: """
      a# a# aN ..
      aS .. .. bN
      .. .. .. bS
      """,
  },
  Lesson {
    title: "Full tray",
    tip: "Plain metal leaves no mark on the card. Place the poles first, and let the shapes "
      + "tell you the rest.",
    diagram: """
      a# a# aN
      aS bN b#
      cN cS bS
      """,
  },
  Lesson {
    title: "Horseshoe",
    tip: "Filings have no arrows, so no card can say which burst is north. Choose one "
      + "yourself, and work outward from it.",
    diagram: """
      a# aN bN cS
      a# bS b# c#
      a# aS b# cN
      """,
  },
  Lesson {
    title: "Elbow room",
    tip: "Some cells stay empty here, and an empty cell looks just like plain metal.",
    diagram: """
      aN a# .. bS
      a# aS b# b#
      .. .. bN ..
      cS c# c# cN
      """,
  },
  Lesson {
    title: "Crossroads",
    tip: "Follow one line at a time. Two bursts that a line joins are always unlike.",
    diagram: """
      a# a# aN bS
      a# cS b# b#
      aS c# bN dS
      cN c# dN d#
      """,
  },
  Lesson {
    title: "The long way round",
    tip: "Like poles that crowd together act as one, and throw their lines far across the "
      + "tray.",
    diagram: """
      a# a# a# bN cN
      aN dN aS b# c#
      d# d# eN bS c#
      dS d# e# eS cS
      """,
  },
  Lesson {
    title: "Eddies",
    tip: "Begin with a corner. Few blocks can fill one and still land both poles on bursts.",
    diagram: """
      a# a# aN bS b#
      cN aS dS d# b#
      cS eN d# dN bN
      eS e# fS f# fN
      """,
  },
  Lesson {
    title: "Undertow",
    tip: "The ring shows where the filings differ most. The mistake may lie outside it, so check "
      + "the poles that the clue names.",
    diagram: """
      aS a# a# b# b# bN
      cS aN dN b# eS e#
      c# dS d# bS e# e#
      cN fS f# f# fN eN
      """,
  },
  Lesson {
    title: "Faraday's drawer",
    tip: "Seven magnets, fourteen poles and two empty cells. You know all that you need.",
    diagram: """
      a# a# aN bN b# cS
      dS aS .. b# bS c#
      d# d# .. e# eS cN
      fN dN fS eN g# gN
      f# f# f# gS g# g#
      """,
  },
]

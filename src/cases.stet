// The particulars of each crime. prose.stet fills in <culprit> and <victim>, and <he>, <him> and
// <his>, which are the victim's pronouns.
import ./plot { Mystery }

pub data Case { label: Text, question: Text, opening: Text, clues: List<Text>, solution: Text }

// Returns the case for a crime that follows `nth` others of its kind. A serial takes the written
// cases in turn, beginning at `start`, and then goes round them again.
pub fn of(mystery: Mystery, nth: Size, start: Size) -> Case {
  cases = match mystery {
    :murder => murders
    :disappearance => disappearances
    :theft => thefts
    :blackmail => blackmails
    :haunting => hauntings
  }

  case = cases[(start + nth) % cases.size]
  earlier_uses = nth / cases.size
  if earlier_uses == 0 { case } else { case.repeated(ordinals[earlier_uses]) }
}

// Rewords a case that the serial has used before, so that it reads as a new crime.
fn Case.repeated(self, ordinal: Str) -> Case {
  noun = @label.strip_prefix("the ") else panic("every label starts with \"the\"")
  label = "the {ordinal} {noun}"
  Case {
    label,
    question: "The {ordinal} {noun}: {@question}",
    opening: "History repeats itself, in the affair of {label}. {@opening}",
    clues: @clues,
    // Some solutions name the crime, and "She was the Grey Nun" would confess to the first one.
    solution: @solution.replace(@label, label),
  }
}

// There are enough for a mystery on every page of the longest run, which prose.tests tries.
const ordinals: List<Text> = [
  "first", "second", "third", "fourth", "fifth", "sixth", "seventh", "eighth", "ninth", "tenth",
  "eleventh", "twelfth", "thirteenth", "fourteenth", "fifteenth", "sixteenth", "seventeenth",
  "eighteenth", "nineteenth", "twentieth",
]

// Returns the evidence for a clue that follows `earlier` others about the same crime.
pub fn Case.evidence(self, earlier: Size) -> Text {
  @clues.get(earlier) else spare_clues[earlier % spare_clues.size]
}

const spare_clues: List<Text> = [
  "a torn cuff from the scene",
  "a diary with that day cut out",
  "a half-burnt plan of the house",
  "a purse of hush money",
  "an unsent apology",
]

const murders: List<Case> = [
  Case {
    label: "the poisoned sherry",
    question: "Who poisoned <victim>'s sherry?",
    opening: "<victim> rises to make an announcement, sips <his> sherry, and falls dead across the trifle.",
    clues: [
      "a chemist's bill for arsenic",
      "the stopper of the decanter",
      "a heap of soaked flypapers",
    ],
    solution: "<culprit> poisoned the sherry while the rest had their eyes shut for grace.",
  },
  Case {
    label: "the fall from the tower",
    question: "Who pushed <victim> from the bell tower?",
    opening: "The chapel bell tolls once at midnight. <victim> lies dead beneath the tower, and <he> did not jump.",
    clues: [
      "the key to the belfry",
      "a frayed end of bell rope",
      "a cloak white with pigeon feathers",
    ],
    solution: "<culprit> lured <victim> up the tower with the promise of a comet.",
  },
  Case {
    label: "the locked library",
    question: "Who shot <victim> in the locked library?",
    opening: "A shot! The library door is broken down. <victim> sits dead at the desk, and is quite alone.",
    clues: [
      "one of a pair of duelling pistols",
      "a sketch of a priest's hole",
      "a scorched volume of sermons",
    ],
    solution: "<culprit> fired from the priest's hole behind the library shelves.",
  },
  Case {
    label: "the body in the lake",
    question: "Who drowned <victim> in the lake?",
    opening: "A pair of oars drifts ashore. At dusk they drag the lake, and find <victim> dead among the lilies.",
    clues: ["a carpenter's auger", "a boot full of duckweed", "the padlock from the boathouse"],
    solution: "<culprit> bored a hole in the rowing boat, and plugged it with sugar.",
  },
]

const disappearances: List<Case> = [
  Case {
    label: "the night train",
    question: "Who took <victim> off the night train?",
    opening: "<victim> boards the night train. It arrives with <his> hat, <his> luggage and nothing more.",
    clues: ["a railway guard's cap", "a timetable marked at the tunnel", "a bottle of chloroform"],
    solution: "<culprit>, dressed as the guard, had <victim> put off the train in a hamper.",
  },
  Case {
    label: "the empty maze",
    question: "Who spirited <victim> out of the maze?",
    opening: "<victim> walks into the yew maze after tea. It has only one gate, and <he> never comes out of it.",
    clues: ["a pair of muddy shears", "a map of the old drains", "the pointer of a sundial"],
    solution: "<culprit> dragged <victim> down a trapdoor under the sundial in the maze.",
  },
  Case {
    label: "the conjuror's cabinet",
    question: "Who made <victim> vanish from the cabinet?",
    opening: "At the fair, <victim> steps into a conjuror's cabinet and is gone. Nobody is more surprised than the conjuror.",
    clues: ["a scrap of spangled curtain", "a receipt from a circus", "a panel of false mirror"],
    solution: "<culprit> rigged the cabinet, and sent <victim> north with the circus.",
  },
  Case {
    label: "the footprints in the snow",
    question: "Who carried <victim> off the snowy lawn?",
    opening: "<victim> is gone. A line of <his> footprints crosses the fresh snow to the middle of the lawn, and stops.",
    clues: ["a sandbag", "a bill for a mile of silk", "a grappling hook"],
    solution: "<culprit> plucked <victim> off the lawn from a balloon.",
  },
]

const thefts: List<Case> = [
  Case {
    label: "the stolen emerald",
    question: "Who stole <victim>'s emerald?",
    opening: "The gas fails at the ball for ten seconds. When it is lit again, <victim>'s great emerald is gone.",
    clues: ["a pawnbroker's ticket", "a gas fitter's spanner", "a broken gold clasp"],
    solution: "<culprit> turned off the gas, and carried out the emerald in a lime jelly.",
  },
  Case {
    label: "the missing will",
    question: "Who took the will that favoured <victim>?",
    opening: "The will that leaves everything to <victim> is solemnly unsealed. It is now a laundry list.",
    clues: [
      "a stick of lawyer's wax",
      "the rest of the laundry list",
      "a charred scrap of parchment",
    ],
    solution: "<culprit> steamed open the will over the breakfast kettle.",
  },
  Case {
    label: "the empty frame",
    question: "Who cut the portrait of <victim>'s mother from its frame?",
    opening: "The portrait of <victim>'s mother, veiled for thirty years, is unveiled. The frame is empty.",
    clues: [
      "a razor flecked with paint",
      "a suspiciously fat umbrella",
      "a locket with the same face",
    ],
    solution: "<culprit> cut out the portrait before anyone could notice a likeness.",
  },
  Case {
    label: "the stolen racehorse",
    question: "Who stole <victim>'s racehorse?",
    opening: "On the eve of the Cup, <victim> unlocks the stall of <his> champion, Thunderer, and finds a goat.",
    clues: ["a pocketful of sugar lumps", "a tin of brown dye", "a bill of sale for one goat"],
    solution: "<culprit> dyed Thunderer brown, and set him to pull the milk cart.",
  },
]

const blackmails: List<Case> = [
  Case {
    label: "the violet letters",
    question: "Who sent <victim> the letters in violet ink?",
    opening: "<victim> opens a letter in violet ink, and turns grey. It says: I KNOW WHAT YOU DID AT MARGATE.",
    clues: ["a bottle of violet ink", "a Margate hotel register", "a blotter with ETAGRAM on it"],
    solution: "<culprit> had the next room at Margate, and wrote the violet letters left-handed.",
  },
  Case {
    label: "the torn photograph",
    question: "Who sent <victim> half a photograph?",
    opening: "Half a photograph is left on <victim>'s plate. The price of the other half is five hundred pounds.",
    clues: ["a glass negative", "a cuff stained with silver nitrate", "a hatbox with a hole in it"],
    solution: "<culprit> took the fatal photograph with a camera in a hatbox.",
  },
  Case {
    label: "the parrot",
    question: "Who taught the parrot <victim>'s secret?",
    opening: "A parrot is delivered to <victim>. It recites the first half of <his> darkest secret, and then a sum of money.",
    clues: ["a twist of birdseed", "a long green feather", "a much-pecked glove"],
    solution: "<culprit> spent a whole winter coaching the parrot.",
  },
  Case {
    label: "the parish register",
    question: "Who threatened <victim> with the parish register?",
    opening: "A page of the parish register is nailed to <victim>'s door, with a note: PAY, OR THEY LEARN YOUR REAL NAME.",
    clues: [
      "the vestry key",
      "a paper of coffin nails",
      "a christening mug with the name filed off",
    ],
    solution: "<culprit> tore the page from the register during a long sermon.",
  },
]

const hauntings: List<Case> = [
  Case {
    label: "the Grey Nun",
    question: "Who is the Grey Nun that haunts <victim>?",
    opening: "A Grey Nun glides down the gallery, shining faintly. She points at <victim>, and goes out like a candle.",
    clues: ["a pot of phosphorus", "six yards of grey muslin", "a pair of roller skates"],
    solution: "<culprit> was the Grey Nun, in muslin and on wheels.",
  },
  Case {
    label: "the midnight piano",
    question: "Who plays <victim>'s lullaby in the sealed room?",
    opening: "In a room bricked up for twenty years, a piano begins to play the lullaby of <victim>'s childhood.",
    clues: ["a tuning fork", "a sooty sheet of music", "a sweep's rope ladder"],
    solution: "<culprit> went down the chimney of the sealed room to play the piano.",
  },
  Case {
    label: "the black coach",
    question: "Who sent the black coach for <victim>?",
    opening: "A black coach with no driver stops beneath <victim>'s window. Its door swings open, and it waits.",
    clues: ["an undertaker's plume", "a set of felt horseshoes", "a pair of very long reins"],
    solution: "<culprit> drove the black coach lying flat beneath the seat.",
  },
  Case {
    label: "the voice in the well",
    question: "Whose voice calls to <victim> from the well?",
    opening: "At dusk a voice rises from the old well. It calls <victim> by name, and asks <him> to come down.",
    clues: ["a coil of rubber tubing", "a mossy ear trumpet", "a tin of throat lozenges"],
    solution: "<culprit> ran a speaking tube from the pantry to the well.",
  },
]

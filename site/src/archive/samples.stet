// Stories to try, which are as invented as the registers.
import ../rules/story { Relative, Story, Traveler }

pub table Sample | title: Str {
  sister         | "A young woman and her brother"
  boy            | "A boy with his parents"
  brothers       | "Three brothers from Bombay"
}

pub table sample_story(sample: Sample) -> Story {
  :sister   => Story {
    ancestor: Traveler { name: "Sukhia", sex: :female, age: "young", district: "Ghazipur" },
    relatives: [
      Relative {
        id: 1,
        relation: :brother,
        traveler: Traveler { name: "Ramdin", age: "about 16" },
      },
    ],
    arrival: "1870s",
    port: :calcutta,
  }
  :boy      => Story {
    ancestor: Traveler { name: "Murugan", sex: :male, age: "born about 1850" },
    relatives: [
      Relative { id: 1, relation: :father, traveler: Traveler { name: "Ramaswami" } },
      Relative { id: 2, relation: :mother, traveler: Traveler { name: "Valliamma" } },
    ],
    port: :madras,
  }
  :brothers => Story {
    ancestor: Traveler { name: "Ganpat", father: "Dhondu", sex: :male, age: "20s" },
    relatives: [
      Relative { id: 1, relation: :brother, traveler: Traveler { name: "Vithu" } },
      Relative { id: 2, relation: :brother, traveler: Traveler { name: "Narsu" } },
    ],
    arrival: "before 1870",
    port: :bombay,
  }
}

// What to try when no group fits.
import ../rules/register { Voyage }
import ../rules/story { Story }

const usual_advice = "That doesn’t make the story wrong. Try clearing the detail that you’re least sure of, allowing more spellings, or putting back an entry that you ruled out."

pub fn advice(story: Story, voyages: [Frozen<Voyage>]) -> List<Text> { [usual_advice] }

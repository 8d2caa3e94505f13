// Questions for trying the app with. Their misunderstandings recur, so there's a trend to follow.
import ./question { OptionText }
import ./wording { Option, Wording }

const needs_force = "Motion needs a force to keep it going"
const heavy_is_faster = "Heavier things fall faster"
const bigger_pushes_harder = "The bigger object pushes harder"
const still_means_no_force = "No motion means no force"

fn right(text: OptionText) -> Option { Option { text, is_correct: true } }
fn wrong(text: OptionText, misunderstanding: Text) -> Option { Option { text, misunderstanding } }

pub fn forces_and_motion() -> List<Wording> {
  [
    Wording {
      prompt: "You throw a ball straight up. Ignoring the air, what forces act on it at the very top?",
      options: [
        wrong("None, since it has stopped", still_means_no_force),
        wrong("Gravity, and what's left of the throw", needs_force),
        right("Only gravity"),
      ],
      explanation: "Your push ended when the ball left your hand. Gravity pulls on it the whole time, which is why it doesn't stay at the top.",
    },
    Wording {
      prompt: "On the Moon, an astronaut walks along and lets go of a hammer and a feather. What happens?",
      options: [
        wrong("The hammer lands first", heavy_is_faster),
        right("They land together, ahead of where they were let go"),
        wrong("They land together, straight below where they were let go", needs_force),
      ],
      explanation: "With no air, gravity speeds up every mass alike. Nothing slows their forward motion, so they keep it as they fall.",
    },
    Wording {
      prompt: "A truck pushes a broken-down car along a level road at a steady speed. Which is true?",
      options: [
        wrong("The truck pushes harder on the car, since it's heavier", bigger_pushes_harder),
        wrong("The push on the car is greater than the friction on it", needs_force),
        wrong(
          "The car doesn't push on the truck, since its engine is off",
          "Only active things exert forces",
        ),
        right("The car pushes on the truck as hard as the truck pushes on it"),
      ],
      explanation: "Two things always push on each other equally. And at a steady speed, the forces on the car balance.",
    },
    Wording {
      prompt: "An apple hangs from a branch, and then falls beside a cherry. Ignoring the air, which is true?",
      options: [
        right("The apple pulls on the Earth as hard as the Earth pulls on it"),
        wrong("The apple gains speed faster than the cherry", heavy_is_faster),
        wrong("No force acted on the apple until it began to fall", still_means_no_force),
        wrong("The Earth pulls on the apple far harder than it pulls back", bigger_pushes_harder),
      ],
      explanation: "The two pulls are equal. The Earth is so massive that its pull from the apple hardly moves it.",
    },
  ]
}

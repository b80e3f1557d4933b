import ./briefing
import ./expedition { Expedition }

fn main() {
  Console.print("A SUMMER CHASING SPRITES")
  Console.print(briefing.briefing(Expedition(1)).text())
}

import ./chart { Chart }

fn main() {
  Console.print("A SUMMER CHASING SPRITES")
  for line in Chart().lines() { Console.print(line) }
}

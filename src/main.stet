fn main() { Console.print("A SUMMER CHASING SPRITES") }

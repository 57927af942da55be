// The command comes once there's a simulator for it to drive.
import ./history

fn main() {
  Console.print("{history.History.new().green().size} exhibits")
}

// Places a week of deliveries in a depot, and says why any of them didn't fit.
import slotfit { Item, Preference, Roster }

data Delivery { name: Text, item: Item }

const days: List<Text> = ["Mon", "Tue", "Wed", "Thu", "Fri"]
const capacities: List<Int> = [1, 1, 0, 2, 2]  // The depot is closed on Wednesday.

fn delivery(name: Text, earliest: Int, latest: Int, value: Int) -> Delivery {
  Delivery { name, item: Item { earliest, latest, value } }
}

fn print_week(deliveries: [Delivery], prefer: Preference) {
  outcomes = slotfit.place(deliveries.map(delivery => delivery.item), capacities, prefer)
  roster = Roster(outcomes)
  Console.print("As {prefer.name} as possible:")
  for index, outcome in outcomes {
    name = deliveries[index].name
    match outcome {
      :placed(day) => Console.print("  {name}: {days[day]}")
      :refused(stretch) => {
        rivals = roster.occupants(stretch).map(rival => deliveries[rival].name).join(", ")
        Console.print(
          "  {name}: no room, as {days[stretch.first]} to {days[stretch.last]} is taken by {rivals}"
        )
      }
    }
  }
}

fn main() {
  deliveries = [
    delivery("piano", 0, 1, 900),
    delivery("fridge", 0, 2, 400),
    delivery("sofa", 1, 2, 250),
    delivery("desk", 1, 4, 120),
    delivery("lamp", 3, 4, 30),
  ]

  for prefer in Preference.all { print_week(deliveries, prefer) }
}

// Marks a batch's tub as sold with one press, or takes the mark off.
import ../../src/logbook { Line }
import ../../src/sales

pub view SoldButton(line: Line, is_small: Bool = false) {
  live is_sold = line.sold is not none

  if @is_sold or (line.run is not none and line.voided is none) {
    <button
      class.small={is_small}
      aria-label={
        if @is_sold { "Unmark No. {line.number} as sold" } else { "Mark No. {line.number} as sold" }
      }
      on.click={
        if @is_sold {
          await Server.sales.unmark(line.number)
        } else {
          await Server.sales.mark(line.number)
        }
      }
    >
      if @is_sold { "Unmark as sold" } else { "Mark as sold" }
    </button>
  }
}

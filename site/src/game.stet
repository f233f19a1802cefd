// The game's state.
import ./rules/order_book { orders }
import ./rules/round { Round }

pub var round = Round(orders[0])

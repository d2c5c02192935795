// The page's shortcuts.
import widgets/shortcuts { Command }
import ./play
import ./rules/traits { Variety }

pub type Order =
  | plant(Variety)
  | divide
  | move
  | take_cutting
  | put_down
  | blow
  | forecast
  | roster
  | satchel
  | road
  | undo
  | help

pub const commands: List<Command<Order>> = [
  Command { id: Order.plant(:ladder), label: "Plant Widow's Ladder", keys: "1" },
  Command { id: Order.plant(:lace), label: "Plant Camel Lace", keys: "2" },
  Command { id: Order.plant(:patience), label: "Plant Red Patience", keys: "3" },
  Command { id: Order.divide, label: "Divide the chosen clump", keys: "d" },
  Command { id: Order.move, label: "Move the chosen clump", keys: "m" },
  Command { id: Order.take_cutting, label: "Take a cutting of the chosen clump", keys: "t" },
  Command { id: Order.put_down, label: "Put down what you're holding", keys: "escape" },
  Command { id: Order.blow, label: "Let the wind blow", keys: "w" },
  Command { id: Order.forecast, label: "Show or hide the forecast", keys: "f" },
  Command { id: Order.roster, label: "List your clumps", keys: "c" },
  Command { id: Order.satchel, label: "Open the satchel", keys: "s" },
  Command { id: Order.road, label: "Open the road map", keys: "r" },
  Command { id: Order.undo, label: "Undo", keys: "mod+z" },
  Command { id: Order.help, label: "Help", keys: "?" },
]

var listener = shortcuts.Listener()

pub fn hear(event: KeyEvent) {
  order = @listener.press(event, commands) else return

  // Each of these changes the journey, and a held key would soon do more than can be put right.
  if event.repeat and order is :take_cutting | :blow | :undo { return }

  match order {
    :plant(variety) => play.take_up(:plant(variety))
    :divide => play.take_up(:divide(play.chosen))
    :move => play.take_up(:move(play.chosen))
    :take_cutting => play.take_cutting()
    :put_down => play.put_down()
    :blow => play.pass_season()
    :forecast => play.toggle_forecast()
    :roster => play.show(:roster)
    :satchel => play.show(:satchel)
    :road => play.show(:road)
    :undo => play.take_back()
    :help => play.show(:help)
  }
}

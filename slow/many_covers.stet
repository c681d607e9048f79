// The covers of accepted redraws can be ended, however long the ids are, and however many
// representatives each redraw names.
import io
import settings
import /test/clients
import /test/ending_covers

fn main() {
  port = settings.port("PORT") else panic("PORT isn't set")
  for name_size in [6, 7 + Random.below(58)] {
    count = (clients.max_size - "TERRITORY r19\n".size) / (" customer/".size + name_size)
    group_size = 1 + Random.below(8)
    Console.print("{count} names of {name_size} characters, redrawn {group_size} lists at a time")

    server = ending_covers.start_server(port)
    ending_covers.check(port, name_size, count, group_size)
    clients.stop_server(server)
    io.remove_tree("data")
  }
}

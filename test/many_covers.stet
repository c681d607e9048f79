// The covers of accepted redraws can be ended, when there are enough long ids to reach the limit.
import settings
import ./clients
import ./ending_covers

fn main() {
  port = settings.port("PORT") else panic("PORT isn't set")
  server = ending_covers.start_server(port)
  ending_covers.check(port, name_size: 64, count: 50_000, group_size: 1)
  clients.stop_server(server)
}

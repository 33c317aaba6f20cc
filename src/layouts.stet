// Which named server each service is on, in the form that's kept in a file.
import csv
import ./history { History }
import ./prices { ServerSize }

pub data NamedServer { name: Text, size: ServerSize }

// `placed` has each service's position in `servers`, or none if it's on no server.
pub data Layout { servers: List<NamedServer>, placed: List<Size?> }

pub fn Layout.server_of(self, service: Int) -> read NamedServer? { @servers[try @placed[service]] }

pub fn Layout.csv_text(self, past: History) -> Text {
  var text = "service,server,size\n"
  for at, service in past.services {
    server = @server_of(at) else continue
    csv.add_exact_row(edit text, [service.name, server.name, server.size.name], ',', :lf)
  }

  text
}

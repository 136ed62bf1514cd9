// Values that can't be copied.
import registry { Entry, Registry }

unique type Connection { port: Int }

test "values are moved in, so they needn't be copyable" {
  var connections = Registry<Connection>.new()
  connections.insert(Entry { key: "mail", value: Connection { port: 25 } })
  connections.insert_all([Entry { key: "web", value: Connection { port: 80 } }])
  expect connections.iter().map(((_, connection)) => connection.port) == [25, 80]
}

test "a removal moves the value out, so it needn't be copyable" {
  var connections = Registry<Connection>.new()
  connections.insert(Entry { key: "mail", value: Connection { port: 25 } })
  expect connections.remove("mail") is some(connection) and connection.port == 25
}

test "removing keys together moves their values out too" {
  var connections = Registry<Connection>.new()
  connections.insert(Entry { key: "mail", value: Connection { port: 25 } })
  expect connections.remove_all(["mail", "mail"]).map(removed => removed?.port) == [25, none]
}

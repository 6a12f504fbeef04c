part of routes

// By induction on the route.
proof fn route_arrives(
  exchanges: [Exchange],
  by_state: Map<Text, List<Exchange>>,
  arrivals: Map<Text, Source?>,
  name: Text,
  route: [Exchange],
) {
  require has_all_arrivals(arrivals, by_state, name)
  require every exchange in exchanges {
    by_state.get(exchange.state) is some(group) and group.has(exchange)
  }

  claim if is_route(exchanges, route) and not captures(route, name) { arrivals.has(end_of(route)) }

  if route.size > 0 {
    route_arrives(exchanges, by_state, arrivals, name, route[..route.size - 1])
  }
}

// A program that uses the package. It checks a delivery firm's cost model, which has one mistake
// and lacks one declaration, and then mends both.

import dimensions { Model, infer }

fn delivery_model() -> Model {
  var model = Model(["length", "money", "parcel", "time"])
  model.declare("route", "length")
  model.declare("shift", "time")
  model.declare("wage", "money / time")
  model.declare("budget", "money")
  model.add_helper("discounted", ["amount", "rate", "delay"], "amount * exp(-rate * delay)")
  model.add_formula("speed", "speed = route / shift")
  model.add_formula("labor", "labor = wage * shift")
  model.add_formula("overtime", "labor < 0.8 * budget")
  model.add_formula("cost", "cost = labor + wage + toll_rate * route")  // The wage is per hour.
  model.add_formula("limit", "cost <= budget")
  model.add_formula("price", "price = 1.2 * cost / load")
  model.add_formula("value", "value = discounted(budget, interest, shift)")
  model
}

fn main() {
  var model = delivery_model()
  report = infer(model)
  for conflict in report.conflicts { Console.print("{conflict}") }
  for variable in report.needs_declaration { Console.print("please declare {variable}") }

  _ = model.remove(:formula("cost"))
  model.add_formula("cost", "cost = labor + toll_rate * route")
  model.declare("load", "parcel")
  Console.print("\nOnce that's mended:\n{infer(model)}")
}

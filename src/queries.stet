// Answers questions about one catalog.
import ./catalog { Catalog }
import ./protocol { Query, Question }
import ./quantity { Quantity }
import ./reply { Reply }
import ./units { Scale, System }

pub fn answer(catalog: Catalog, system: System, query: Query) -> Reply {
  match query {
    :list => :lines(catalog.constants.keys().sorted().map(name => {
      "{name} {reply.in_system(catalog.constant(name).quantity, system)}"
    }))
    :show(name) => :ok(catalog.constant(name).definition.as_command(name))
    :get(question) => {
      (quantity, scale) = work_out(catalog, system, question)
      :ok(reply.in_scale(quantity, scale))
    }
  }
}

fn work_out(catalog: Catalog, system: System, question: Question) -> (Quantity, Scale) {
  quantity = catalog.evaluate(question.formula)
  scale = match question.target {
    some(target) => Scale { unit: catalog.evaluate(target.formula), label: target.written }
    none => system.scale_for(quantity.dimension)
  }

  (quantity, scale)
}

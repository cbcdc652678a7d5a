// Answers questions about one catalog.
import ./by_hand { is_minus_itself, units_work_out }
import ./catalog { Catalog }
import ./notation
import ./protocol { Query, Question }
import ./quantity { Quantity, variance_from }
import ./ratio { Ratio }
import ./reply { Reply }
import ./units { Scale, System }

pub fn answer(catalog: Catalog, system: System, query: Query) -> Reply {
  // A formula is answered only if its units work out, and so do those of any formula after IN.
  claim if succeeds and query is :get(question) | :sources(question) {
    units_work_out(question.formula.steps, catalog)
      and (if question.target is some(target) { units_work_out(target.formula.steps, catalog) })
  }

  claim if succeeds { result is :ok(_) | :lines(_) }

  // A formula minus itself is given as zero, in any units.
  claim if succeeds
      and query is :get(question)
      and is_minus_itself(question.formula.steps, catalog) {
    result is :ok(line) and line.starts_with("0 +- 0 ")
  }

  match query {
    :list => :lines(catalog.constants.keys().sorted().map(name => {
      "{name} {reply.in_system(catalog.constant(name).quantity, system)}"
    }))
    :show(name) => :ok(catalog.constant(name).definition.as_command(name))
    :get(question) => {
      (quantity, scale) = work_out(catalog, system, question)
      :ok(reply.in_scale(quantity, scale))
    }
    :sources(question) => {
      (quantity, scale) = work_out(catalog, system, question)
      :lines(list_sources(quantity.in_terms_of(scale.unit), scale.label))
    }
  }
}

// Returns a formula's quantity, and the unit to give it in.
pub fn work_out(catalog: Catalog, system: System, question: Question) -> (Quantity, Scale) {
  quantity = question.formula.evaluate(catalog)
  scale = match question.target {
    some(target) => Scale { unit: target.formula.evaluate(catalog), label: target.written }
    none => system.scale_for(quantity.dimension)
  }

  (quantity, scale)
}

data Source { name: Text, effect: Ratio, variance: Ratio }

// Lists each measurement's effect and its share of the variance, with the largest first.
fn list_sources(number: Quantity, label: Str) -> List<Text> {
  per_variance = number.variance().inverse() else return []
  var sources = number.sources.keys().sorted().map(name => {
    effect = number.sources[name]
    Source { name, effect, variance: variance_from(effect) }
  })

  sources.sort_with((a, b) => b.variance.minus(a.variance).is_negative())
  sources.map(source => {
    effect = notation.format(source.effect, reply.uncertainty_digits)
    percent = source.variance.times(per_variance).times(Ratio.whole(100))
    "{source.name} {effect} {label} {notation.format(percent, 3)}%"
  })
}

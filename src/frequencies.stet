// Works out how often each series has a value, and refuses formulas that mix frequencies.
import ./calendar { Frequency }
import ./dependencies { Dependencies }
import ./findings { Finding, Findings }
import ./formula { Reach, Reference }
import ./model { Model, Phase, Series }
import ./phases

// A constant is the same at all times. A series is unknown if it, or one that it depends on, has a
// mistake in its frequencies.
pub type Cadence = constant | periodic(Frequency) | unknown

pub fn Cadence.frequency(self) -> Frequency? {
  if self is :periodic(frequency) { frequency } else { none }
}

// The frequency to lay a series out in, even if a mistake hides it.
pub fn Cadence.likely_frequency(self, series: Series) -> Frequency {
  @frequency() else series.declared_frequency() else Frequency.monthly
}

type Misfit = cannot_reach(Reference) | mixed(Reference, wanted: Frequency, found: Frequency)

// Whether a series whose cadence is `reader` may read one whose cadence is `source` in this way.
pub spec fn fits(reader: Cadence, reach: Reach, source: Cadence) -> Bool {
  :periodic(own) = reader else return source == :constant and reach == :shift(0)
  match reach {
    :shift(offset) => source == reader or (source == :constant and offset == 0)
    :window(_, _) => source == reader
    :year_to_date => source == reader and own != :yearly
    :rollup(_, to) => to == own and source is :periodic(from) and from.months < to.months
    :split(_, to) => to == own and source is :periodic(from) and from.months > to.months
  }
}

// Whether a series has the frequency that it's declared with, and so does all that it reads, once
// that's converted.
pub spec fn series_fits(series: Series, own: Cadence, cadences: [Cadence]) -> Bool {
  every phase in series.phases {
    (if phase.declared_frequency is some(declared) { own == :periodic(declared) })
      and every each in phase.references {
        each.target < cadences.size and fits(own, each.reach, cadences[each.target])
      }
  }
}

pub spec fn known_ones_fit(model: Model, cadences: [Cadence]) -> Bool {
  cadences.size == model.series.size and every index, own in cadences {
    own == :unknown or series_fits(model.series[index], own, cadences)
  }
}

pub fn infer(model: Model, dependencies: Dependencies, edit found: Findings) -> List<Cadence> {
  claim known_ones_fit(model, result)

  var cadences = List.filled(model.series.size, Cadence.unknown)
  for group in dependencies.groups {
    if not infer_group(model, dependencies, group, edit cadences, edit found) {
      for member in group { cadences[member] = :unknown }
    }
  }

  cadences
}

// Gives each member the first frequency that it's seen to have, and then checks every formula.
// Returns whether they all fit.
fn infer_group(
  model: Model,
  dependencies: Dependencies,
  group: [Int],
  edit cadences: List<Cadence>,
  edit found: Findings,
) -> Bool {
  proved require known_ones_fit(model, cadences)
  claim cadences.size == (old cadences).size
  claim every member in group {
    0 <= member < cadences.size and (old cadences)[member] == :unknown
  }

  claim every index, own in cadences { group.has(index) or own == (old cadences)[index] }
  claim if result {
    every member in group {
      series_fits(model.series[member], cadences[member], cadences)
    }
  }

  if group.any(member => cadences[member] != :unknown) { panic("a series is in only one group") }

  for member in group {
    declared = model.series[member].declared_frequency()
    cadences[member] = if declared is some(frequency) { :periodic(frequency) } else { :constant }
  }

  if not declarations_agree(model, group, edit found) { return false }
  if group.any(member => reads_unknown(model.series[member], cadences)) { return false }

  spec declared = cadences
  prove every member in group {
    every phase in model.series[member].phases {
      if phase.declared_frequency is some(frequency) { declared[member] == :periodic(frequency) }
    }
  }

  dependencies.propagate(group, member => {
    invariant cadences.size == declared.size
    invariant every index, own in cadences {
      own == declared[index] or (declared[index] == :constant and group.has(index))
    }

    if cadences[member] != :constant { return false }

    // A constant from an earlier group reads only constants, so it would stay one.
    prove if not group.has(member) {
      every phase in model.series[member].phases {
        every each in phase.references {
          cadences[each.target] == :constant and each.reach == :shift(0)
        }
      }
    } by {
      prove (old cadences)[member] == :constant
    }

    cadences[member] = :periodic(first_frequency(model, member, cadences) else return false)
    true
  })

  // `check_undeclared` reports this.
  if dependencies.is_recursive(group[0]) and cadences[group[0]] == :constant { return false }

  formulas_agree(model, group, cadences, edit found)
    and formulas_fit(model, group, cadences, edit found)
}

fn declarations_agree(model: Model, group: [Int], edit found: Findings) -> Bool {
  claim if result {
    every member in group {
      every phase in model.series[member].phases {
        phase.declared_frequency is none
          or phase.declared_frequency == model.series[member].declared_frequency()
      }
    }
  }

  var all_agree = true
  for member in group {
    series = model.series[member]
    if disagreement(series, series.phases.map(phase => phase.declared_frequency)) is some(finding) {
      found.add(member, finding)
      all_agree = false
    }
  }

  all_agree
}

fn formulas_agree(model: Model, group: [Int], cadences: [Cadence], edit found: Findings) -> Bool {
  var all_agree = true
  for member in group {
    series = model.series[member]
    if series.phases.size == 1 or series.declared_frequency() is not none { continue }

    said = series.phases.map(phase => settled_by(phase, member, cadences))
    if disagreement(series, said) is some(finding) {
      found.add(member, finding)
      all_agree = false
    }
  }

  all_agree
}

fn disagreement(series: Series, said: [Frequency?]) -> Finding? {
  phases.disagreement(series, said, :mixed_periods, frequency => frequency.name)
}

fn formulas_fit(model: Model, group: [Int], cadences: [Cadence], edit found: Findings) -> Bool {
  require every member in group { 0 <= member < model.series.size and member < cadences.size }

  claim if result {
    every member in group {
      every phase in model.series[member].phases {
        every each in phase.references {
          each.target < cadences.size and fits(cadences[member], each.reach, cadences[each.target])
        }
      }
    }
  }

  var all_fit = true
  for member in group {
    series = model.series[member]
    for phase in series.phases {
      check_fit(phase.references, cadences[member], cadences) catch misfit {
        found.add(member, explain(misfit, model, series, phase, cadences))
        all_fit = false
      }
    }
  }

  all_fit
}

// The frequency that a phase gives its series, unless its formula mixes them. The series' own other
// periods say nothing, since they may come from another phase, and nor does a `ytd` with no
// meaning.
fn settled_by(phase: Phase, series: Int, cadences: [Cadence]) -> Frequency? {
  given = phase.references
    .filter(each => each.target != series or each.reach.converts())
    .filter(each => each.reach != :year_to_date or can_reach(each.reach, cadences[each.target]))
    .filter_map(each => frequency_after(each.reach, cadences[each.target]))
  first = try given.first()
  if given.all(frequency => frequency == first) { first } else { none }
}

fn reads_unknown(series: Series, cadences: [Cadence]) -> Bool {
  not series.reads_only(target => cadences[target] != :unknown)
}

// A phase that mixes frequencies counts only if no other settles one.
fn first_frequency(model: Model, index: Int, cadences: [Cadence]) -> Frequency? {
  claim if result is not none {
    any phase in model.series[index].phases {
      any each in phase.references {
        each.reach != :shift(0) or cadences.get(each.target) != :constant
      }
    }
  }

  series = model.series[index]
  series.phases.filter_map(phase => settled_by(phase, index, cadences)).first()
    else series.references()
      .filter_map(each => frequency_after(each.reach, cadences[each.target]))
      .first()
}

fn frequency_after(reach: Reach, source: Cadence) -> Frequency? {
  match reach {
    :shift(_) | :window(_, _) | :year_to_date => source.frequency()
    :rollup(_, to) | :split(_, to) => to
  }
}

fn can_reach(reach: Reach, source: Cadence) -> Bool {
  :periodic(from) = source else return source == :constant and reach == :shift(0)
  match reach {
    :shift(_) | :window(_, _) => true
    :year_to_date => from != :yearly
    :rollup(_, to) => from.months < to.months
    :split(_, to) => from.months > to.months
  }
}

fn check_fit(references: [Reference], own: Cadence, cadences: [Cadence]) {
  require every each in references { each.target < cadences.size }

  claim succeeds == every each in references { fits(own, each.reach, cadences[each.target]) }

  // Two frequencies never meet in a formula unless one of them is converted.
  claim if succeeds {
    every one in references {
      every other in references {
        if cadences[one.target] is :periodic(a) and cadences[other.target] is :periodic(b) {
          a == b or one.reach.converts() or other.reach.converts()
        }
      }
    }
  }

  for reference in references {
    source = cadences[reference.target]
    if not can_reach(reference.reach, source) { fail Misfit.cannot_reach(reference) }
    if frequency_after(reference.reach, source) is some(frequency) {
      wanted = own.frequency() else panic("a series takes a frequency from what it reads")
      if frequency != wanted { fail Misfit.mixed(reference, wanted, frequency) }
    }
  }
}

// Reports each loop whose frequency is unknown though no mistake hides it. A circle is such a
// mistake, so call this once those have been found.
pub fn check_undeclared(
  model: Model,
  dependencies: Dependencies,
  cadences: [Cadence],
  edit found: Findings,
) {
  for group in dependencies.groups {
    first = group[0]
    if cadences[first] != :unknown or group.any(member => found.is_faulty[member]) { continue }

    is_inherited = group.flat_map(member => model.series[member].references()).any(each => {
      cadences[each.target] == :unknown and not dependencies.are_grouped(each.target, first)
    })

    if not is_inherited { found.add(first, undeclared(model.series[first])) }
  }
}

fn undeclared(series: Series) -> Finding {
  Finding {
    code: :undeclared,
    at: series.at,
    message: "nothing says whether '{series.name}' is monthly, quarterly or yearly",
    help: "declare it, as in '{series.name}: monthly flow = ...'",
  }
}

fn explain(
  misfit: Misfit,
  model: Model,
  series: Series,
  phase: Phase,
  cadences: [Cadence],
) -> Finding {
  match misfit {
    :cannot_reach(reference) => explain_reach(model, reference, cadences[reference.target])
    :mixed(reference, wanted, frequency) => {
      leader = phase.references.first_where(each => {
        frequency_after(each.reach, cadences[each.target]) == wanted
      })

      other = if series.declared_frequency() is none and leader is some(first) {
        "{model.quote(first.place)} is {wanted.name}"
      } else {
        "'{series.name}' is {wanted.name}"
      }

      text = reference.place.text_in(model.source)
      (of_flow, of_other) = if frequency.months < wanted.months {
        ("sum", "last")
      } else {
        ("spread", "repeat")
      }

      Finding {
        code: :mixed_periods,
        at: reference.place.start,
        message: "'{text}' is {frequency.name}, but {other}",
        help: "convert it: {of_flow}({text}, {wanted.unit}) for a flow, "
          + "or {of_other}({text}, {wanted.unit}) for a balance or a ratio",
        to_add_up: (reference.target, reference.reach),
      }
    }
  }
}

fn explain_reach(model: Model, reference: Reference, source: Cadence) -> Finding {
  at = reference.place.start
  name = model.series[reference.target].name
  :periodic(from) = source else return Finding {
    code: :undeclared,
    at,
    message: "'{name}' is a constant, so it has no periods to shift or convert",
    help: "use it as it is, or declare it monthly, quarterly or yearly",
  }

  if reference.reach == :year_to_date {
    message = "'{name}' is {from.name}, so {model.quote(reference.place)} has no meaning"
    return Finding { code: :invalid_rollup, at, message }
  }

  Finding {
    code: :invalid_rollup,
    at,
    message: "'{name}' is {from.name}, so {model.quote(reference.place)} can't convert it",
    help: "sum, average, last, min and max make longer periods, "
      + "and spread and repeat make shorter ones",
  }
}

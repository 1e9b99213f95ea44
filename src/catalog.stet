// What a run's microphones are judged by: one tolerance, or a data sheet for each model.
import ./grid { Grid }
import ./header { BadHeader }
import ./model { Model }
import ./names { Name }
import ./sheet { Sheet }

// What two microphones have to meet to be a pair.
pub type Criteria = tolerance(Grid) | model(Model)

pub fn Criteria.points(self) -> read Grid {
  match self {
    :tolerance(points) => points
    :model(model) => model.points
  }
}

pub fn Criteria.model_name(self) -> Name? {
  match self {
    :tolerance(_) => none
    :model(model) => model.name
  }
}

pub type Catalog { pub readonly entries: List<Criteria> = [] }
  // It has a tolerance by itself, or else models, in the order of their names and each just once.
  claim every i in 0..@entries.size {
    every j in 0..i {
      @entries[j] is :model(earlier)
        and @entries[i] is :model(later)
        and earlier.name.key < later.name.key
    }
  }

// A tolerance covers the microphones that have no model.
pub spec fn Catalog.covers(self, model_name: Name?) -> Bool {
  any entry in @entries { entry.model_name() == model_name }
}

pub type BadModel = second_file(Name) | unnamed(BadHeader) | unknown(Name)

pub BadModel is Shown {
  fn text(self) -> Text {
    match self {
      :second_file(name) => "model {name.text} already has a file"
      :unnamed(reason) => "can't tell which model this is: {reason}"
      :unknown(name) => "there is no file for model {name.text}"
    }
  }
}

// Starts a catalog of models.
pub fn Catalog.new() -> Catalog { Catalog {} }

pub fn Catalog.of_tolerance(take points: Grid) -> Catalog {
  Catalog { entries: [:tolerance(points)] }
}

pub fn Catalog.add(edit self, take model: Model) {
  proved require every entry in @entries { entry is :model(_) }

  // The model is added, and the others stay as they were.
  claim if succeeds {
    @entries.size == old @entries.size + 1
      and @entries.has(:model(model))
      and every entry in old @entries { @entries.has(entry) }
  }

  key = model.name.key
  if @entries.any(entry => entry.is_for(key)) { fail BadModel.second_file(model.name) }
  at = @entries.partition_point(entry => entry is :model(other) and other.name.key < key)
  @entries.insert(at, :model(model))
}

fn Criteria.is_for(self, key: Str) -> Bool { self is :model(model) and model.name.key == key }

pub fn Catalog.criteria_for(self, measurement: Sheet) -> read Criteria {
  from self

  // A tolerance is for every file, whatever its Model lines say.
  claim if @entries is [:tolerance(_)] { succeeds }

  // A model is for just the files that name it.
  claim if succeeds { @entries.has(result) }
  claim if succeeds and result is :model(model) {
    names.required_name(measurement, :model) returns name and name.key == model.name.key
  }

  claim if names.required_name(measurement, :model) returns name {
    every entry in @entries {
      if entry is :model(model) and model.name.key == name.key { succeeds and result == entry }
    }
  }

  if @entries is [:tolerance(_)] { return @entries[0] }
  name = names.required_name(measurement, :model) catch e { fail BadModel.unnamed(e) }
  @entries.first_where(entry => entry.is_for(name.key)) else fail BadModel.unknown(name)
}

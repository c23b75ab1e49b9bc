import ./alphabet { calls_over }
import ./call { FilePath, Verb }
import ./file_system { Refusal }
import ./model { Model }
import ./options { Design }
import ./scripts { calls_in, random_calls, setup_of }

test "a volume answers as the model does" (setup: Setup, capacity: Capacity, seed: u64) {
  var volume = Volume.blank(setup, capacity), model = Model { setup, capacity }
  for call in random_calls(seed, 400) { expect volume.perform(call) == model.perform(call) }
}

test "a volume says what a call would act on as the model does" (
  setup: Setup,
  capacity: Capacity,
  seed: u64,
) {
  var volume = Volume.blank(setup, capacity), model = Model { setup, capacity }
  for call in random_calls(seed, 400) {
    expect volume.situation(call) == model.situation(call)
    _ = volume.perform(call)
    _ = model.perform(call)
  }
}

// What a call needs a path to lead to.
type Need = file | directory | something | nothing | anything

table needs(call: Call) -> List<(FilePath, Need)> {
  :create(path) or :mkdir(path)               => [(path, :nothing)]
  :unlink(path) or :cat(path) or :open(path)  => [(path, :file)]
  :append(path, _) or :truncate(path, _)      => [(path, :file)]
  :rmdir(path) or :list(some(path))           => [(path, :directory)]
  :stat(path)                                 => [(path, :something)]
  :rename(from, to)                           => [(from, :something), (to, :anything)]
  :link(from, to)                             => [(from, :file), (to, :nothing)]
  :list(none) or :read or :write(_) or :close => []
}

// Says what's wrong with a path, going only by what `stat` tells.
fn path_fault(take volume: Volume, path: FilePath, need: Need) -> Refusal? {
  if path.parent is some(name) and volume.perform(:stat(FilePath { name })) is :refused(reason) {
    return reason
  }

  match (volume.perform(:stat(path)), need) {
    (:refused(:missing), :nothing | :anything) => none
    (:refused(reason), _) => reason
    (_, :nothing) => :exists
    (:directory, :file) => :is_directory
    (:file(_, _), :directory) => :not_directory
    else => none
  }
}

test "a call with a wrong path is told so, whatever else stands in its way" (
  setup: Setup,
  capacity: Capacity,
  seed: u64,
) {
  var volume = Volume.blank(setup, capacity)
  for call in random_calls(seed, 400) {
    faults = needs(call).filter_map(((path, need)) => path_fault(volume, path, need))
    answer = volume.perform(call)
    if faults.first() is some(reason) { expect answer == :refused(reason) }
  }
}

test "a volume only changes if its answer says that it may" (
  setup: Setup,
  capacity: Capacity,
  seed: u64,
) {
  var volume = Volume.blank(setup, capacity)
  for call in random_calls(seed, 400) {
    before = volume
    expect volume.perform(call).may_follow_change() or volume == before
  }
}

test "the canonical form changes no answer" (setup: Setup, capacity: Capacity, seed: u64) {
  var plain = Volume.blank(setup, capacity), canonical = copy plain
  expect plain.canonical() == plain
  for call in random_calls(seed, 400) {
    expect canonical.perform(call) == plain.perform(call)
    canonical = canonical.canonical()
    expect canonical == plain.canonical()
  }
}

test "canonical forms are equal just when their models are" (
  setup: Setup,
  capacity: Capacity,
  seed: u64,
) {
  var volume = Volume.blank(setup, capacity), model = Model { setup, capacity }
  var models = Map<Volume, Model>(), forms = Map<Model, Volume>()
  for call in random_calls(seed, 400) {
    _ = volume.perform(call)
    _ = model.perform(call)
    form = volume.canonical()
    expect models.get_or_insert(form, model) == model
    expect forms.get_or_insert(model, form) == form
  }
}

// No sequence is left out, of any length, since this goes on until it meets no new layout.
test "in a small world, every layout answers as the model and its own canonical form do" {
  set_time_limit(120s)
  options =
    each("", ",rename=files,unlink=revoke,full=spill", ",rename=refuse,unlink=refuse,full=refuse")
  setup = setup_of("{each(Design.all).name}{options}")
  capacity = Capacity { blocks: 2, records: 2 }
  alphabet = calls_over(2, Verb.all)
  var layouts = Set.of([(Volume.blank(setup, capacity), Model { setup, capacity })]), tried = 0
  while tried < layouts.size {
    (before, model_before) = copy layouts.key_at(tried)
    form_before = before.canonical()
    expect form_before.canonical() == form_before
    for call in alphabet {
      expect before.situation(call) == model_before.situation(call)
      var volume = before, form = copy form_before, model = model_before
      answer = volume.perform(call)
      expect answer == model.perform(call) and answer == form.perform(call)
      if volume == before and form == form_before and model == model_before { continue }
      expect form.canonical() == volume.canonical()
      layouts.add((volume, model))
    }

    tried += 1
  }
}

fn after(design: Design, script: Str) -> Volume {
  var volume = Volume.blank(Setup { design }, Capacity { blocks: 4, records: 4 })
  for call in calls_in(script) { _ = volume.perform(call) }
  volume
}

test "the same files, made in another order, have one canonical form" (design: Design) {
  first = after(design, "mkdir a; create a/b; create b; append a/b 20; append b 8; open b")
  second = after(
    design,
    "create c; append c 40; truncate c 8; open c; mkdir a; rename c b; create a/b; append a/b 20",
  )
  expect first != second
  expect first.canonical() == second.canonical()
}

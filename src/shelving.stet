// The search's last stage, which fills the shelf.
part of grouping

// A disk is tried in two ways, since the search may have moved files already. `as_now` takes the
// files that are really on it, and a newcomer that they push off the shelf stays where it was.
// `as_planned` takes the layout so far as if its moves had been made.
type View = as_now | as_planned

data Source { disk: Size, view: View }

// Some files of one disk, and what shelving them would save.
data Offer { source: Source, files: List<Size>, saving: Int }

// Moves that have been made to see what they save, each with the disk that its file was on. The
// shelved files that rank below `next_leaver` have been sent away to make room.
data Trial {
  source: Source,
  moves: List<(Size, Size)> = [],
  saving: Int = 0,
  next_leaver: Size = 0,
}

// `files` goes from the lowest rank to the highest, and `place_of` has each file's index there.
// `shelved` has the places of the shelved files, which a trial leaves as they were.
type Ranking { files: List<Size>, place_of: List<Size>, shelved: BitSet }

// Ranks the files by downloads per byte, and then by name.
fn Search.rank_files(self) -> Ranking {
  (sizes, names) = (@history.sizes[..], @history.file_names[..])
  all_files = List.filled_by(sizes.size, file => Size(file))
  reads = all_files.map(file => i128(@timeline.count_reads([file])))

  // An empty file that's never read has no rank, and makes no difference wherever it is.
  var files = all_files.filter(file => sizes[file] > 0 or reads[file] > 0)
  files.sort_with((a, b) => {
    (weight_of_a, weight_of_b) = (reads[a] * sizes[b], reads[b] * sizes[a])
    weight_of_a < weight_of_b or (weight_of_a == weight_of_b and names[a] > names[b])
  })

  var place_of = List.filled(sizes.size, Size(0)), shelved = BitSet()
  for place, file in files {
    place_of[file] = place
    if @is_shelved(file) { shelved.add(place) }
  }

  Ranking { files, place_of, shelved }
}

// Shelves files until no such saving is left, and returns true if there was any.
fn Search.fill_shelf(edit self, edit ranking: Ranking) -> Bool {
  var has_improved = false
  while @take_offers(edit ranking) { has_improved = true }
  has_improved
}

// Shelving can leave an earlier move with nothing to save, as when its file went to join a frame's
// photos. This tries the moved files back where they were, all together and then run by run. It
// returns true if any went back.
fn Search.take_back_moves(edit self) -> Bool {
  all_files = List.filled_by(@history.layout.size, file => Size(file))
  var has_improved = false
  for group in [all_files] + @timeline.runs().map(run => run.files) {
    if @work > max_work { break }
    @work += work_per_group + group.size
    moved = Set.of(group).keys().filter(file => {
      (home, disk) = (@history.layout[file], @timeline.layout[file])
      home != disk and home != @history.on_shelf() and disk != @history.on_shelf()
    })

    by_route = moved.group_by(file => (@history.layout[file], @timeline.layout[file]))
    for (home, _), files in by_route {
      if @improve(files, [home]) { has_improved = true }
    }
  }

  has_improved
}

// Finds every offer that saves energy, and takes the best first. Returns true if there was any.
fn Search.take_offers(edit self, edit ranking: Ranking) -> Bool {
  began = @work
  offers = @find_offers(ranking)

  // Each offer that's taken can spoil the rest, so they're priced again. Once that has been as much
  // work as finding them, it's quicker to start afresh.
  enough = min(@work + (@work - began), max_work)
  var has_improved = false
  for offer in offers.sorted_by(offer => (-offer.saving, -ranking.place_of[offer.files[0]])) {
    if @take_offer(offer, edit ranking) { has_improved = true }
    if @work > enough { break }
  }

  has_improved
}

fn Search.find_offers(edit self, ranking: Ranking) -> List<Offer> {
  @work += ranking.files.size
  candidates = ranking.files.reversed().filter(file => {
    not @is_shelved(file) and @history.sizes[file] <= @history.shelf.capacity
  })

  var offers = List<Offer>()
  for view in View.all {
    layout = if view is :as_now { @history.layout } else { @timeline.layout }
    for disk, files in candidates.group_by(file => layout[file]) {
      if disk == @history.on_shelf() or @work > max_work { continue }
      source = Source { disk, view }
      if @best_first_few(source, files, ranking) is some(offer) { offers.push(offer) }
      offers.append(@single_offers(source, files, ranking))
    }
  }

  offers
}

// Tries the first so many of these files, for every count, in one pass.
fn Search.best_first_few(edit self, source: Source, files: [Size], ranking: Ranking) -> Offer? {
  var trial = Trial { source }, best_count = 0, best_saving = 0
  for index, file in files {
    if not @try_shelving(edit trial, file, ranking) { break }
    if trial.saving > best_saving and @fits() {
      (best_count, best_saving) = (index + 1, trial.saving)
    }
  }

  @undo(trial)
  if best_count == 0 { return none }
  Offer { source, files: files[..best_count], saving: best_saving }
}

// Tries each file by itself. It goes by size, so the room that's made for one serves the next too.
fn Search.single_offers(edit self, source: Source, files: [Size], ranking: Ranking) -> List<Offer> {
  var offers = List<Offer>(), for_room = Trial { source }
  for file in files.sorted_by(file => @history.sizes[file]) {
    if not @make_room(edit for_room, file, ranking) { break }
    var trial = Trial { source, saving: for_room.saving }
    @try_move(edit trial, file, @history.on_shelf())
    if trial.saving > 0 and @fits() {
      offers.push(Offer { source, files: [file], saving: trial.saving })
    }

    @undo(trial)
  }

  @undo(for_room)
  offers
}

// Shelves the offer's files if that still fits and saves energy, and returns true if so.
fn Search.take_offer(edit self, offer: Offer, edit ranking: Ranking) -> Bool {
  if offer.files.any(file => @is_shelved(file)) { return false }
  var trial = Trial { source: offer.source }
  has_room = offer.files.all(file => @try_shelving(edit trial, file, ranking))
  if not (has_room and trial.saving > 0 and @fits()) {
    @undo(trial)
    return false
  }

  for (file, _) in trial.moves {
    place = ranking.place_of[file]
    if @is_shelved(file) { ranking.shelved.add(place) } else { ranking.shelved.remove(place) }
  }

  true
}

// Returns false if no room can be made for the file.
fn Search.try_shelving(edit self, edit trial: Trial, file: Size, ranking: Ranking) -> Bool {
  if not @make_room(edit trial, file, ranking) { return false }
  @try_move(edit trial, file, @history.on_shelf())
  true
}

// Takes the lowest-ranked files off the shelf until this one fits. Returns false if it never does.
fn Search.make_room(edit self, edit trial: Trial, file: Size, ranking: Ranking) -> Bool {
  while @history.sizes[file] > @shelf_room {
    place = ranking.shelved.first_from(trial.next_leaver) else return false
    trial.next_leaver = place + 1
    leaver = ranking.files[place]
    home = @history.layout[leaver]
    stays_home = trial.source.view is :as_now and home != @history.on_shelf()
    @try_move(edit trial, leaver, if stays_home { home } else { trial.source.disk })
  }

  true
}

fn Search.try_move(edit self, edit trial: Trial, file: Size, to: Size) {
  from = @timeline.layout[file]
  @work += work_per_file + @timeline.count_reads([file])
  trial.moves.push((file, from))
  trial.saving += @move_file(file, to)
    - (@history.cost_to_move(file, to) - @history.cost_to_move(file, from))
}

fn Search.undo(edit self, trial: Trial) {
  for (file, from) in reverse trial.moves { _ = @move_file(file, from) }
}

fn Search.is_shelved(self, file: Size) -> Bool { @timeline.layout[file] == @history.on_shelf() }

// Returns true if every disk has room, and files only leave the shelf for a newcomer's disk.
fn Search.fits(self) -> Bool {
  for disk, leavers in @leavers_to {
    if leavers > 0 and @newcomers_from[disk] == 0 { return false }
  }

  @free_space.all(bytes => bytes >= 0)
}

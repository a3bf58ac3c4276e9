// The search's last stage, which fills the shelf.
part of grouping

// Some files of one disk, and what shelving them would save.
data Offer { files: List<Size>, saving: Int }

// Moves that have been made to see what they save, each with the disk that its file was on.
data Trial { moves: List<(Size, Size)> = [], saving: Int = 0 }

// `files` goes from the lowest rank to the highest, and `place_of` has each file's index there.
type Ranking { files: List<Size>, place_of: List<Size> }

// Ranks the files by downloads per byte, and then by name.
fn Search.rank_files(self) -> Ranking {
  (sizes, names) = (@history.sizes[..], @history.file_names[..])
  all_files = List.filled_by(sizes.size, file => Size(file))
  reads = all_files.map(file => i128(@timeline.count_reads([file])))

  // An empty file that's never read has no rank, and makes no difference wherever it is.
  var files = all_files.filter(file => sizes[file] > 0 or reads[file] > 0)
  files.sort_with((a, b) => {
    (weight_of_a, weight_of_b) = (reads[a] * sizes[b], reads[b] * sizes[a])
    weight_of_a < weight_of_b or (weight_of_a == weight_of_b and names[a] > names[b])
  })

  var place_of = List.filled(sizes.size, Size(0))
  for place, file in files { place_of[file] = place }
  Ranking { files, place_of }
}

// Shelves files until no such saving is left, and returns true if there was any.
fn Search.fill_shelf(edit self, ranking: Ranking) -> Bool {
  var has_improved = false
  while @take_offers(ranking) { has_improved = true }
  has_improved
}

// Finds every offer that saves energy, and takes the best first. Returns true if there was any.
fn Search.take_offers(edit self, ranking: Ranking) -> Bool {
  began = @work
  offers = @find_offers(ranking)

  // Each offer that's taken can spoil the rest, so they're priced again. Once that has been as much
  // work as finding them, it's quicker to start afresh.
  enough = @work + (@work - began)
  var has_improved = false
  for offer in offers.sorted_by(offer => (-offer.saving, -ranking.place_of[offer.files[0]])) {
    if @take_offer(offer) { has_improved = true }
    if @work > enough { break }
  }

  has_improved
}

fn Search.find_offers(edit self, ranking: Ranking) -> List<Offer> {
  @work += ranking.files.size
  candidates = ranking.files.reversed().filter(file => {
    not @is_shelved(file) and @history.sizes[file] <= @history.shelf.capacity
  })

  var offers = List<Offer>()
  for _, files in candidates.group_by(file => @timeline.layout[file]) {
    if @work > max_work { break }
    if @best_first_few(files) is some(offer) { offers.push(offer) }
    offers.append(@single_offers(files))
  }

  offers
}

// Tries the first so many of these files, for every count, in one pass.
fn Search.best_first_few(edit self, files: [Size]) -> Offer? {
  var trial = Trial {}, best_count = 0, best_saving = 0
  for index, file in files {
    if not @try_shelving(edit trial, file) { break }
    if trial.saving > best_saving and @fits() {
      (best_count, best_saving) = (index + 1, trial.saving)
    }
  }

  @undo(trial)
  if best_count == 0 { return none }
  Offer { files: files[..best_count], saving: best_saving }
}

fn Search.single_offers(edit self, files: [Size]) -> List<Offer> {
  var offers = List<Offer>()
  for file in files {
    var trial = Trial {}
    if @try_shelving(edit trial, file) and trial.saving > 0 and @fits() {
      offers.push(Offer { files: [file], saving: trial.saving })
    }

    @undo(trial)
  }

  offers
}

// Shelves the offer's files if that still fits and saves energy, and returns true if so.
fn Search.take_offer(edit self, offer: Offer) -> Bool {
  if offer.files.any(file => @is_shelved(file)) { return false }
  var trial = Trial {}
  is_worth_it =
    offer.files.all(file => @try_shelving(edit trial, file)) and trial.saving > 0 and @fits()
  if not is_worth_it { @undo(trial) }
  is_worth_it
}

// Returns false if the shelf has no room for the file.
fn Search.try_shelving(edit self, edit trial: Trial, file: Size) -> Bool {
  if @history.sizes[file] > @shelf_room { return false }
  @try_move(edit trial, file, @history.on_shelf())
  true
}

fn Search.try_move(edit self, edit trial: Trial, file: Size, to: Size) {
  from = @timeline.layout[file]
  @work += work_per_file + @timeline.count_reads([file])
  trial.moves.push((file, from))
  trial.saving += @move_file(file, to)
    - (@history.cost_to_move(file, to) - @history.cost_to_move(file, from))
}

fn Search.undo(edit self, trial: Trial) {
  for (file, from) in reverse trial.moves { _ = @move_file(file, from) }
}

fn Search.is_shelved(self, file: Size) -> Bool { @timeline.layout[file] == @history.on_shelf() }

fn Search.fits(self) -> Bool { @free_space.all(bytes => bytes >= 0) }

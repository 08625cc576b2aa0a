// Says where each generation number stands.
part of vault

pub type GenerationState =
  // The ledger has these three, and sweeps and receipts reach them all.
  | listed     // It can be restored, unless its file is damaged or missing.
  | set_aside  // It has been discarded, and can be taken back.
  | displaced  // It was set aside until another took its place, and has yet to be deleted.

  // Its file is here, but couldn't join the ledger. `list` shows it as one that can't be read.
  | left_out(reason: Text)

  // The vault has nothing under these numbers.
  | deleted  // It has been discarded, and its file has gone.
  | absent   // The number has been used, but isn't known to be discarded. A mirror may have it.
  | unused

pub fn Vault.state_of(self, number: Number) -> GenerationState {
  is_discarded = @ledger.discarded.has(number)
  if @ledger.generations.has(number) {
    if not is_discarded { return :listed }
    return if @ledger.set_aside == number { :set_aside } else { :displaced }
  }

  if @left_out.get(number) is some(reason) { return :left_out(reason) }
  if is_discarded { return :deleted }
  if number <= @ledger.highest_generation { :absent } else { :unused }
}

// Whether `list` has a line for it, even one that says that it can't be read.
pub fn Vault.is_listed(self, number: Number) -> Bool {
  claim result
    == if @ledger.generations.has(number) {
      not @ledger.discarded.has(number)
    } else {
      @left_out.has(number)
    }

  @state_of(number) is :listed | :left_out(_)
}

// Every generation that it has, or should have, even one that can't be read.
pub fn Vault.numbers(self) -> List<Number> {
  claim every number: Number { result.has(number) == @is_listed(number) }

  (@ledger.generations + @left_out.keys()).filter(number => @is_listed(number)).sorted()
}

pub fn Vault.displaced(self) -> List<Number> {
  @ledger.generations.filter(number => @state_of(number) is :displaced)
}

// The bytes that a map holds, the most that it has held, and the most that it may hold.

pub type Budget {
  // The slots and the fixed parts.
  pub readonly table_bytes: Size,

  // What the stored keys point to.
  pub readonly key_bytes: Size,

  pub readonly peak_bytes: Int,
  pub readonly ceiling: Int?,
}
  claim @bytes() <= @peak_bytes
  claim if @ceiling is some(most) { @bytes() <= most }

pub fn Budget.new(table_bytes: Size) -> Budget {
  Budget { table_bytes, key_bytes: 0, peak_bytes: table_bytes, ceiling: none }
}

pub fn Budget.bytes(self) -> Int { Int(@table_bytes) + @key_bytes }

pub fn Budget.set_ceiling(edit self, ceiling: Int?) {
  proved require if ceiling is some(most) { @bytes() <= most }

  @ceiling = ceiling
}

pub fn Budget.fits(self, more_bytes: Int) -> Bool {
  claim result == @fits_spec(more_bytes)

  most = @ceiling else return true
  @bytes() + more_bytes <= most
}

// The spec of `fits`, which the claims are written with.
pub spec fn Budget.fits_spec(self, more_bytes: Int) -> Bool {
  if @ceiling is some(most) { @table_bytes + @key_bytes + more_bytes <= most }
}

pub inline fn Budget.add_key(edit self, bytes: Size) {
  proved require @fits_spec(bytes)
  claim @peak_bytes == max(old @peak_bytes, @bytes())

  if bytes == 0 { return }  // So a key that points to nothing costs no time.
  @key_bytes += bytes
  @peak_bytes = max(@peak_bytes, Int(@table_bytes) + @key_bytes)
}

pub inline fn Budget.remove_keys(edit self, bytes: Size) { @key_bytes -= bytes }

// Both subtables exist until the copy is over, so the whole of the new one has to fit.
pub fn Budget.replace_subtable(edit self, old_bytes: Size, new_bytes: Size) {
  proved require @fits_spec(new_bytes)

  @peak_bytes = max(@peak_bytes, @bytes() + new_bytes)
  @table_bytes += Int(new_bytes) - old_bytes
}

// The map's claims are written in these terms, which are never compiled.

// Whether the ceiling is as it was, and the peak has neither fallen nor risen past it.
pub spec fn Budget.keeps_ceiling_of(self, before: Budget) -> Bool {
  @ceiling == before.ceiling
    and @peak_bytes >= before.peak_bytes
    and if @ceiling is some(most) { @peak_bytes <= max(before.peak_bytes, most) }
}

// The same, and the keys' bytes are as they were too. So only subtables have been resized.
pub spec fn Budget.keeps_ceiling_and_keys_of(self, before: Budget) -> Bool {
  @keeps_ceiling_of(before) and @key_bytes == before.key_bytes
}

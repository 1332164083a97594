part of triplebuffer

// These let proved.stet speak of private fields.

internal spec fn TripleBuffer.spare_frame(self) -> Frame<T> { @spare.value }

internal spec fn Writer.frame(self) -> Frame<T> { @draft }

internal spec fn Writer.item_size(self) -> ItemBytes { @item_bytes }

internal spec fn Writer.skips_idle(self) -> Bool { @skip_idle_publishes }

internal spec fn Writer.knows_of_drop(self) -> Bool { @has_dropped }

internal spec fn Reader.frame(self) -> Frame<T> { @frame.value }

internal spec fn Reader.has_refreshed(self) -> Bool { @has_looked }

// Whether these are the buffer's only writer and reader.
internal spec fn TripleBuffer.serves(self, writer: Writer<T>, reader: Reader<T>) -> Bool {
  writer.buffer_id == @id
    and reader.buffer_id == @id
    and identical(reader.frame, @held)
    and @unopened_writer is none
    and @unopened_reader is none
}

# triplebuffer
A triple buffer for large shared state, which refreshes each recycled copy by transferring only the
ranges that it has missed.

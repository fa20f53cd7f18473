// What's in the worker's folder, on the fake disk that each test file provides.
import io

pub fn files_in(folder: Str) -> List<Text> { io.list_names("center/{folder}") }

pub fn back_up() -> List<u8> { io.read("center/register.json") }

// The editor's state. It knows nothing about the screen or the disk.
import ./buffer { Buffer }

pub data App { name: Text, buffer: Buffer }

pub fn App.new(name: Str, text: Str) -> App { App { name, buffer: Buffer.new(text) } }

// A question's wording, after its number. The number is a box of its own beside the lines, since it
// would hide their indentation if it pushed the first along.

pub view NumberedLink(number: Int, prompt: Text, ...a) {
  <a class="prompt numbered" ...><NumberAndLines number={number} prompt={prompt}/></a>
}

pub view NumberedHeading(number: Int, prompt: Text, ...h1) {
  <h1 class="prompt numbered" ...><NumberAndLines number={number} prompt={prompt} is_muted/></h1>
}

view NumberAndLines(number: Int, prompt: Text, is_muted: Bool = false) {
  <span class.muted={is_muted}>"{number}. "</span> <span>{prompt}</span>
}

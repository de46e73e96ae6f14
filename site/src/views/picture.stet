import ../rules/produce { Produce }

// It always stands beside the produce's name, so it needs no text of its own.
pub view Picture(produce: Produce, size: Int) {
  <img src="./produce/{produce.name}.svg" alt="" width={size} height={size} draggable="false"/>
}

# seriate

Orders undated cemetery sections by the rise and fall of their gravestone styles.

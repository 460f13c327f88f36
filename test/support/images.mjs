// Makes images to choose, and has Chromium read the pixels of those that come back.
import zlib from "node:zlib";

function chunk(kind, body) {
  const bytes = Buffer.concat([Buffer.alloc(4), Buffer.from(kind), body, Buffer.alloc(4)]);
  bytes.writeUInt32BE(body.length);
  bytes.writeUInt32BE(zlib.crc32(bytes.subarray(4, -4)), bytes.length - 4);
  return bytes;
}

// `paintRow` fills in a row's red, green and blue. With `size`, the file is padded to that.
export function png(width, height, paintRow, size) {
  const stride = 3 * width + 1, rows = Buffer.alloc(stride * height);
  for (let y = 0; y < height; y++) paintRow(rows.subarray(y * stride + 1, (y + 1) * stride), y);
  const header = Buffer.from([0, 0, 0, 0, 0, 0, 0, 0, 8, 2, 0, 0, 0]);
  header.writeUInt32BE(width, 0);
  header.writeUInt32BE(height, 4);
  const start = Buffer.concat([
    Buffer.from("\x89PNG\r\n\x1a\n", "latin1"), chunk("IHDR", header), chunk("IDAT", zlib.deflateSync(rows, { level: 1 })),
  ]);
  const padding = size ? [chunk("paDd", Buffer.alloc(size - start.length - 24))] : [];
  return Buffer.concat([start, ...padding, chunk("IEND", Buffer.alloc(0))]);
}

export const plainPng = (width, height, color) => png(width, height, (row) => row.fill(Buffer.from(color)));

// It's stored as 1500 by 1200, with red on the left and green on the right, and is marked to be
// turned a quarter, which puts the red on top.
export async function turnedJpeg(tab) {
  const jpeg = Buffer.from(await tab.run(() => {
    const canvas = Object.assign(document.createElement("canvas"), { width: 1500, height: 1200 });
    const pen = canvas.getContext("2d");
    for (const [color, x] of [["#f00", 0], ["#0f0", 750]]) Object.assign(pen, { fillStyle: color }).fillRect(x, 0, 750, 1200);
    return canvas.toDataURL("image/jpeg").split(",")[1];
  }), "base64");
  const exif = Buffer.from("ffe100224578696600004d4d002a00000008000101120003000000010006000000000000", "hex");
  return Buffer.concat([jpeg.subarray(0, 2), exif, jpeg.subarray(2)]);
}

// Lays the files one over another, at this size, and gives a way to read each pixel.
export async function pixels(tab, files, width, height, [left, top, across, down] = [0, 0, width, height]) {
  const links = files.map((it) => `data:image/${it[0] === 60 ? "svg+xml" : "png"};base64,${it.toString("base64")}`);
  const data = Buffer.from(await tab.run(async (links, width, height, left, top, across, down) => {
    const pen = new OffscreenCanvas(across, down).getContext("2d");
    for (const src of links) {
      const image = Object.assign(new Image(), { src });
      await new Promise((onload, onerror) => Object.assign(image, { onload, onerror }));
      pen.drawImage(image, -left, -top, width, height);
    }
    return new Uint8Array(pen.getImageData(0, 0, across, down).data.buffer).toBase64();
  }, links, width, height, left, top, across, down), "base64");
  return { data, at: (x, y) => [...data.subarray(4 * (y * across + x), 4 * (y * across + x + 1))] };
}

// A way to read the screen's color at a place in the sheet's units.
export async function screen(tab) {
  const { data } = await tab.call("Page.captureScreenshot");
  const [onScreen, shot] = [await tab.sheetToScreen(), await pixels(tab, [Buffer.from(data, "base64")], 1280, 800)];
  return (x, y) => shot.at(...onScreen(x, y).map(Math.floor)).slice(0, 3);
}

export const sidesOf = (file) => [file.readUInt32BE(16), file.readUInt32BE(20)];
export const pixelOf = async (tab, file, x, y) => (await pixels(tab, [file], ...sidesOf(file), [x, y, 1, 1])).at(0, 0);
